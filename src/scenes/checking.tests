// CHECK, and which samples clash.
import server/scenarios
import /test/support/kit { nth_tag }
import ./steps { add_all, approve, ask, named, not_reviewed, small_machine, submit, with_server }

with scenarios

const no_clashes = "OK clashes=0 listed=0\n"

// ## While one tag is read

test "CHECK gives each clash's cause, and a read that fits both tags" {
  with_server(small_machine, () => {
    submit("ann", "8 1")
    expect ask("ann", "CHECK") == no_clashes
    add_all("ann", ["a AAAAAAAA 1", "b AAAAAACC 1", "c GGGGGGGG 1", "d GGGGGGGG 1"])
    similar = "CLASH a b cause=similar distance=2 read=AAAAAAAC\n"
    same = "CLASH c d cause=identical distance=0 read=GGGGGGGG\n"
    expect ask("ann", "CHECK") == "{similar}{same}OK clashes=2 listed=2\n"
    expect ask("ann", "CHECK c") == "{same}OK clashes=1 listed=1\n"
    expect ask("ann", "CHECK e") == "ERR unknown-sample\n"
  })
}

test "reading fewer letters can make tags clash, and the full tags are kept" {
  with_server(small_machine, () => {
    submit("ann", "8 1", ["a ACGTAAAA 1", "b ACGTACCC 1"])
    _ = ask("ann", "SETTINGS 6 1")
    expect ask("ann", "CHECK")
      == "CLASH a b cause=shortened distance=1 read=ACGTAA\nOK clashes=1 listed=1\n"
    _ = ask("ann", "SETTINGS 8 1")
    expect ask("ann", "CHECK") == no_clashes
  })
}

test "a tag that's another moved along by one letter doesn't clash with it" {
  with_server("", () => {
    submit("ann", "8 1", ["a ACGTACGT 100", "b CGTACGTA 100"])
    expect ask("ann", "CHECK") == no_clashes
    expect ask("ann", "REVIEW").ends_with("OK draft lanes=1 placed=2 returned=0\n")
  })
}

test "a second tag that isn't read sets nothing apart, but CHECK says if it would" {
  (tag, other, cause) = each(
    ("ACGT+AAAA", "acgt+aaaa", "identical"),
    ("ACGT+AAAA", "ACGT+ACCC", "tag2-unread"),
    ("ACGT+AAAA", "ACGT+AACC", "similar"),
    ("ACGT+AAAA", "ACGT", "similar"),
    ("ACGTAAAAAAA+AAAA", "ACGTAAAACCC+CCCC", "shortened"),
    // This machine reads only twelve letters.
    ("ACGT+AAAAAAAAAAAAAAA", "ACGT+AAAAAAAAAAAACCC", "tag2-unread"),
    ("ACGTAAAAAAAAAAA", "ACGTAAAAAAAACCC", "shortened"),
  )
  with_server(small_machine, () => {
    submit("ann", "8 1", ["a {tag} 1", "b {other} 1"])
    expect ask("ann", "CHECK")
      == "CLASH a b cause={cause} distance=0 read=ACGTAAAA\nOK clashes=1 listed=1\n"
  })
}

test "an unread second tag is judged in the machine's direction" {
  (direction, other, cause) = each(
    ("forward", "AAA", "similar"),
    ("forward", "CCC", "tag2-unread"),
    ("reverse", "AAA", "tag2-unread"),
    ("reverse", "CCC", "similar"),
  )
  with_server("--tag2-direction {direction}", () => {
    submit("ann", "8 1", ["a ACGT+AAACCC 1", "b ACGT+{other} 1"])
    expect ask("ann", "CHECK").starts_with("CLASH a b cause={cause} distance=0 read=ACGTAAAA\n")
  })
}

// ## While both are read

test "samples that share one tag are told apart by the other" {
  with_server("", () => {
    submit("ann", "4 1 4 1", steps.trio)
    expect ask("ann", "CHECK") == no_clashes
    expect ask("ann", "REVIEW") == """
      [Header]
      Status,draft
      TagLength,4
      Mismatches,1
      Tag2Length,4
      Mismatches2,1
      Tag2Direction,forward
      [Data]
      Lane,Sample_ID,Index,Index2,Reads
      1,a,AAAA,CCCC,100
      1,b,AAAA,GGGG,100
      1,c,TTTT,CCCC,100
      [Returned]
      Reason,Sample_ID,Clashes_With
      OK draft lanes=1 placed=3 returned=0

      """
  })
}

test "a sample with no second tag clashes with all that share its first" {
  (options, end) = each(
    ("", "2,d,AAAA,,100\n[Returned]\nReason,Sample_ID,Clashes_With\nOK "),
    ("--lanes 1", "[Returned]\nReason,Sample_ID,Clashes_With\ntag-clash,d,a\nOK "),
  )
  with_server(options, () => {
    submit("ann", "4 1 4 1", steps.trio)
    _ = ask("ann", "REVIEW")
    add_all("ann", ["d AAAA 100"])
    expect ask("ann", "CHECK d") == """
      CLASH a d cause=tag2-missing distance=0+0 read=AAAA+CCCC
      CLASH b d cause=tag2-missing distance=0+0 read=AAAA+GGGG
      OK clashes=2 listed=2

      """
    rows = "1,a,AAAA,CCCC,100\n1,b,AAAA,GGGG,100\n1,c,TTTT,CCCC,100\n"
    expect ask("ann", "REVIEW").contains("Reads\n{rows}{end}")
  })
}

test "each part of a read has its own tolerance" {
  with_server("", () => {
    submit("ann", "4 1 4 0", ["a AAAA+CCCC 100", "b AAAA+CCGG 100", "c AATT+CCCC 100"])
    expect ask("ann", "CHECK")
      == "CLASH a c cause=similar distance=2+0 read=AAAT+CCCC\nOK clashes=1 listed=1\n"
    _ = ask("ann", "SETTINGS 4 1 4 1")
    expect ask("ann", "CHECK") == """
      CLASH a b cause=similar distance=0+2 read=AAAA+CCCG
      CLASH a c cause=similar distance=2+0 read=AAAT+CCCC
      CLASH b c cause=similar distance=2+2 read=AAAT+CCGC
      OK clashes=3 listed=3

      """
  })
}

test "a reverse machine turns the whole second tag, and then cuts it" {
  clash = "CLASH a b cause=shortened distance=0+0 read=AACT+ACGG\nOK clashes=1 listed=1\n"
  (direction, report, cut_rows, whole_rows) = each(
    (
      "forward",
      no_clashes,
      "1,a,AACT,AACC,100\n1,b,AACT,TTCC,100\n",
      "1,a,AACT,AACCGT,100\n1,b,AACT,TTCCGT,100\n",
    ),
    (
      "reverse",
      clash,
      "1,a,AACT,ACGG,100\n2,b,AACT,ACGG,100\n",
      "1,a,AACT,ACGGTT,100\n1,b,AACT,ACGGAA,100\n",
    ),
  )
  above_rows = "Tag2Direction,{direction}\n[Data]\nLane,Sample_ID,Index,Index2,Reads\n"
  with_server("--tag2-direction {direction}", () => {
    submit("ann", "4 0 4 0", ["a AACT+AACCGT 100", "b AACT+TTCCGT 100"])
    expect ask("ann", "CHECK") == report
    expect ask("ann", "REVIEW").contains("{above_rows}{cut_rows}")
    _ = ask("ann", "SETTINGS 4 0 8 0")
    expect ask("ann", "REVIEW").contains("{above_rows}{whole_rows}")
  })
}

test "two numbers stop the second tag from being read, and it's kept for later" {
  with_server("", () => {
    submit("ann", "4 1 4 1", steps.trio)
    sheet = approve("ann")
    expect ask("ann", "SETTINGS 4 1 4 1") == steps.agreement_to("4 1 4 1")
    expect ask("ann", "SHEET") == sheet
    expect ask("ann", "SETTINGS 4 1 4 0").starts_with("NOTE approval-canceled\nOK agreed ")
    _ = approve("ann")

    expect ask("ann", "SETTINGS 4 1")
      == "NOTE approval-canceled\nOK agreed tag-length=4 mismatches=1\n"
    expect ask("ann", "CHECK")
      == "CLASH a b cause=tag2-unread distance=0 read=AAAA\nOK clashes=1 listed=1\n"
    rows = "1,a,AAAA,100\n1,c,TTTT,100\n2,b,AAAA,100\n"
    expect ask("ann", "REVIEW").contains("Mismatches,1\n[Data]\nLane,Sample_ID,Index,Reads\n{rows}")

    expect ask("ann", "SETTINGS 4 1 4 1") == steps.agreement_to("4 1 4 1")
    expect ask("ann", "APPROVE") == not_reviewed
    expect ask("ann", "CHECK") == no_clashes
  })
}

// Eight letters. Numbers below 64 give tags that differ in at least three places.
fn kit_tag(number: Size) -> Text {
  digit_sum = number / 16 + number / 4 % 4 + number % 4
  (nth_tag(number, 3) + nth_tag(digit_sum % 4, 1)).repeat(2)
}

test "a plate of 24 by 16 tags takes one lane, if both are read" {
  wells = List.filled_by(384, at => "{kit_tag(at / 16)}+{kit_tag(at % 16)} 1000000")
  with_server("--tag2-direction {each("forward", "reverse")}", () => {
    submit("ann", "8 1 8 1", named("s", wells))
    expect ask("ann", "REVIEW").ends_with("OK draft lanes=1 placed=384 returned=0\n")
    _ = ask("ann", "SETTINGS 8 1")
    expect ask("ann", "REVIEW").ends_with("OK draft lanes=8 placed=192 returned=192\n")
  })
}
