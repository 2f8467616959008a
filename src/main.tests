// These tests run the real main on a simulated network and clock.
import tasks
import server/scenarios { checkpoint, send_sigterm, wait, write_bytes }
import /test/support/kit { nth_tag }

const small_machine = "--lanes 2 --lane-capacity 100 --max-tag-length 12"
const small_greeting = "OK ready lanes=2 lane-capacity=100 max-tag-length=12\n"

const no_clashes = "OK clashes=0 listed=0\n"
const not_reviewed = "ERR not-reviewed send REVIEW first\n"
const not_approved = "ERR not-approved send REVIEW and then APPROVE\n"

fn with_server(options: Str, scenario: fn()) {
  flags = "--listen 127.0.0.1:8090 {options}"
  scenarios.run(main, settings: flags.words().list(), scenario)
}

// Sends a line on the named connection, which stays open, and returns what arrives within a second.
fn ask(connection: Str, line: Str) -> Text {
  write_bytes(connection, "{line}\n", 1s).bytes().utf8_lossy()
}

fn receive(connection: Str) -> Text { write_bytes(connection, "", 1s).bytes().utf8_lossy() }

// Connects, agrees on settings such as "8 1", and adds samples such as "a ACGT 100".
fn submit(connection: Str, numbers: Str, samples: [Text] = []) {
  (greeting, reply) = ask(connection, "SETTINGS {numbers}").cut('\n')
  expect greeting.starts_with("OK ready ") and reply == agreement_to(numbers)[..]
  add_all(connection, samples)
}

fn add_all(connection: Str, samples: [Text]) {
  for batch in samples.chunks(250) {  // The simulated network only holds 64 KB.
    replies = ask(connection, batch.map(sample => "ADD {sample}").join("\n")).lines()
    expect replies.size == batch.size and replies.all(reply => reply.starts_with("OK added "))
  }
}

// Reviews and approves, and returns the final sheet.
fn approve(connection: Str) -> Text {
  _ = ask(connection, "REVIEW")
  ask(connection, "APPROVE")
}

fn agreement_to(numbers: Str) -> Text {
  var reply = "OK agreed"
  for at, number in numbers.words().list() {
    reply.add(" {["tag-length", "mismatches", "tag2-length", "mismatches2"][at]}={number}")
  }

  "{reply}\n"
}

// A plate has what follows the name in each of its samples' ADD lines.
fn one_tag_plate(size: Size, reads: Int) -> List<Text> {
  List.filled_by(size, at => "{nth_tag(at, 8)} {reads}")
}

// Names a plate's samples by their positions, as in s0, s1 and so on.
fn named(prefix: Str, plate: [Text]) -> List<Text> {
  List.filled_by(plate.size, at => "{prefix}{at} {plate[at]}")
}

// ## The connection

test "QUIT closes the connection" with scenarios {
  with_server(small_machine, () => {
    reply = write_bytes("ann", "\r\nquit\r\nSETTINGS 8 1\r\n", 1s)
    expect reply.bytes() == "{small_greeting}OK bye\n"
    expect reply.is_closed()
  })
}

test "a stranger's bad line closes the connection" with scenarios {
  with_server(small_machine, () => {
    unknown = write_bytes("mail", "EHLO there\nSETTINGS 8 1\n", 1s)
    expect unknown.bytes() == "{small_greeting}ERR unknown-command\n"
    expect unknown.is_closed()

    long = write_bytes("noise", "{"x".repeat(2000)}\nSETTINGS 8 1\n", 1s)
    expect long.bytes() == "{small_greeting}ERR line-too-long\n"
    expect long.is_closed()
  })
}

test "a stranger's overlong line closes the connection, even if it never ends" with scenarios {
  with_server(small_machine, () => {
    reply = write_bytes("noise", "x".repeat(2000), 1s)
    expect reply.bytes() == "{small_greeting}ERR line-too-long\n"
    expect reply.is_closed()
  })
}

test "once settings are agreed, a bad line is only refused" with scenarios {
  with_server(small_machine, () => {
    submit("ann", "8 1")
    expect ask("ann", "SETINGS 8 1") == "ERR unknown-command\n"
    expect ask("ann", "x".repeat(2000)) == "ERR line-too-long\n"
    expect write_bytes("ann", [0xff, '\n'], 1s).bytes() == "ERR unknown-command\n"
    expect ask("ann", "QUIT now") == "ERR usage QUIT\n"
    expect ask("ann", "QUIT") == "OK bye\n"
  })
}

test "a line can have 1,024 bytes, and a longer one isn't carried out" with scenarios {
  with_server(small_machine, () => {
    submit("ann", "8 1")
    expect ask("ann", "ADD a ACGT 1".pad_end(1025)) == "ERR line-too-long\n"
    expect ask("ann", "ADD a ACGT 1".pad_start(2000)) == "ERR line-too-long\n"
    expect ask("ann", "ADD a ACGT 1".pad_end(1024)) == "OK added a samples=1\n"
  })
}

test "an overlong line is refused once, as soon as it's too long, however it arrives"
    with scenarios {
  line = "ADD a ACGT 1".pad_start(6000)
  piece_size = each(100, 1000, 1024, 1100, 5988, 6000)
  with_server(small_machine, () => {
    submit("ann", "8 1")
    var heard = "", sent = 0
    for piece in line.bytes.chunks(piece_size) {
      heard.add(write_bytes("ann", piece, 1s).bytes().utf8_lossy())
      sent += piece.size
      expect heard == if sent > 1024 { "ERR line-too-long\n" } else { "" }
    }

    expect ask("ann", "") == ""
    expect ask("ann", "ADD a ACGT 1") == "OK added a samples=1\n"
  })
}

test "a command that arrives in pieces waits for its end" with scenarios {
  with_server(small_machine, () => {
    submit("ann", "8 1")
    expect write_bytes("ann", "ADD a ACGT 1", 1s).bytes() == ""
    expect ask("ann", "00") == "OK added a samples=1\n"
    expect ask("ann", "REVIEW").contains("\n1,a,ACGT,100\n")
  })
}

test "the machine has eight lanes unless the options say otherwise" with scenarios {
  with_server("", () => {
    expect receive("ann") == "OK ready lanes=8 lane-capacity=400000000 max-tag-length=32\n"
  })
}

test "only a reverse machine's greeting gives its direction" with scenarios {
  (direction, end) = each(("forward", ""), ("reverse", " tag2-direction=reverse"))
  with_server("--tag2-direction {direction}", () => {
    expect receive("ann") == "OK ready lanes=8 lane-capacity=400000000 max-tag-length=32{end}\n"
  })
}

test "any other direction is a bad option" with scenarios {
  direction = each("sideways", "Reverse", "rev", "1", "")
  scenarios.run(main, autostart: false, () => {
    since = checkpoint()
    scenarios.start(["--listen", "127.0.0.1:8090", "--tag2-direction", direction])
    expect since.exit_codes() == [2]
  })
}

test "a number that's out of range is a bad option, and is named" with scenarios {
  (option, value) =
    each(("--lanes", "0"), ("--lanes", "65"), ("--lane-capacity", "0"), ("--max-tag-length", "33"))
  scenarios.run(main, autostart: false, () => {
    since = checkpoint()
    scenarios.start(["--listen", "127.0.0.1:8090", option, value])
    expect since.exit_codes() == [2]
    expect since.was_logged(option)
    expect since.output().is_empty()
  })
}

test "a scientist may think for half an hour" with scenarios {
  with_server(small_machine, () => {
    submit("ann", "8 1")
    wait(29m)
    expect receive("ann") == ""
    wait(2m)
    expect receive("ann") == "ERR idle\n"
  })
}

test "a scientist may stop partway through a line, for up to half an hour" with scenarios {
  with_server("", () => {
    submit("ann", "8 1", ["a ACGTACGT 100"])
    expect write_bytes("ann", "ADD b CC", 1s).bytes() == ""
    wait(5m)
    expect ask("ann", "CCCCCC 100") == "OK added b samples=2\n"

    expect write_bytes("ann", "ADD c GG", 1s).bytes() == ""
    wait(29m)
    expect receive("ann") == ""
    wait(61s)
    reply = write_bytes("ann", "", 1s)
    expect reply.bytes() == "ERR idle\n"
    expect reply.is_closed()
  })
}

test "a pause of under half an hour, after any byte of a dialogue, changes no reply"
    with scenarios {
  typed = "SETTINGS 8 1\r\n\nADD a ACGT 1\n{"x".repeat(1030)}\nOOPS\nREVIEW\nAPPROVE\nQUIT\n"
  pause = each(61s, 29m)
  with_server(small_machine, () => {
    expected = write_bytes("prompt", typed, 1s).bytes()
    expect expected.ends_with("OK final lanes=1 placed=1 returned=0\nOK bye\n")

    var heard = List<u8>()
    for at, byte in typed.bytes {
      heard.append(write_bytes("slow", [byte], 1s).bytes())
      if not 40 < at < 1040 { wait(pause) }  // The overlong line's middle is all alike.
    }

    expect heard == expected
  })
}

test "a shutdown doesn't wait for an idle client" with scenarios {
  with_server(small_machine, () => {
    submit("ann", "8 1")
    since = checkpoint()
    send_sigterm()
    expect since.exit_codes() == [0]
    expect checkpoint().at - since.at < 1000
    expect receive("ann") == "ERR shutting-down\n"
  })
}

test "a shutdown doesn't wait for the rest of a line" with scenarios {
  with_server("", () => {
    submit("ann", "8 1")
    expect write_bytes("ann", "ADD b CC", 1s).bytes() == ""
    since = checkpoint()
    send_sigterm()
    expect since.exit_codes() == [0]
    reply = write_bytes("ann", "", 1s)
    expect reply.bytes() == "ERR shutting-down\n"
    expect reply.is_closed()
  })
}

// ## Negotiation

test "settings that can't be met get a counteroffer, which can be taken up" with scenarios {
  with_server(small_machine, () => {
    expect receive("ann") == small_greeting
    expect ask("ann", "SETTINGS 13 1") == "ERR counteroffer tag-length=12 mismatches=1\n"
    expect ask("ann", "SETTINGS 8 4") == "ERR counteroffer tag-length=8 mismatches=3\n"
    expect ask("ann", "SETTINGS 999 999") == "ERR counteroffer tag-length=12 mismatches=5\n"
    expect ask("ann", "SETTINGS 12 5") == "OK agreed tag-length=12 mismatches=5\n"
  })
}

test "settings have to be pairs of numbers in range" with scenarios {
  with_server(small_machine, () => {
    expect ask("ann", "SETTINGS 8")
      == "{small_greeting}ERR usage SETTINGS tag-length mismatches [tag2-length mismatches2]\n"
    for numbers in ["0 0", "8 -1", "eight 1", "8 1.5", "99999999999999999999 1"] {
      expect ask("ann", "SETTINGS {numbers}").starts_with("ERR bad-settings ")
    }
  })
}

// ## Samples

test "settings come before samples, and a counteroffer isn't an agreement" with scenarios {
  with_server(small_machine, () => {
    _ = ask("ann", "SETTINGS 13 1")
    for line in ["ADD liver ACGT 1", "REMOVE liver", "CHECK", "REVIEW", "APPROVE", "SHEET"] {
      expect ask("ann", line) == "ERR no-settings send SETTINGS first\n"
    }
  })
}

test "a name is taken until its sample is removed" with scenarios {
  with_server(small_machine, () => {
    submit("ann", "8 1")
    expect ask("ann", "ADD liver acgtacgt 10") == "OK added liver samples=1\n"
    expect ask("ann", "ADD liver TTTTTTTT 10") == "ERR duplicate-name\n"
    expect ask("ann", "REMOVE lung") == "ERR unknown-sample\n"
    expect ask("ann", "REMOVE liver") == "OK removed liver samples=0\n"
    expect ask("ann", "ADD liver TTTTTTTT 10") == "OK added liver samples=1\n"
  })
}

test "a malformed sample is refused with its reason" with scenarios {
  with_server(small_machine, () => {
    submit("ann", "8 1")
    expect ask("ann", "ADD liver ACGT") == "ERR usage ADD name tag[+tag2] reads\n"
    for name in ["a,b", "=A1", "-A1", "lëver", "x".repeat(65)] {
      expect ask("ann", "ADD {name} ACGT 1").starts_with("ERR bad-name ")
    }

    expect ask("ann", "ADD liver ACGN 1").starts_with("ERR bad-tag ")
    for reads in ["0", "-1", "5M", "1000000000000001", "99999999999999999999"] {
      expect ask("ann", "ADD liver ACGT {reads}").starts_with("ERR bad-reads ")
    }

    name = "x".repeat(64)
    expect ask("ann", "ADD {name} ACGT 1000000000000000") == "OK added {name} samples=1\n"
  })
}

// ## Clashes

test "CHECK gives each clash's cause, and a read that fits both tags" with scenarios {
  with_server(small_machine, () => {
    submit("ann", "8 1")
    expect ask("ann", "CHECK") == "OK clashes=0 listed=0\n"
    add_all("ann", ["a AAAAAAAA 1", "b AAAAAACC 1", "c GGGGGGGG 1", "d GGGGGGGG 1"])
    similar = "CLASH a b cause=similar distance=2 read=AAAAAAAC\n"
    same = "CLASH c d cause=identical distance=0 read=GGGGGGGG\n"
    expect ask("ann", "CHECK") == "{similar}{same}OK clashes=2 listed=2\n"
    expect ask("ann", "CHECK c") == "{same}OK clashes=1 listed=1\n"
    expect ask("ann", "CHECK e") == "ERR unknown-sample\n"
  })
}

test "reading fewer letters can make tags clash, and the full tags are kept" with scenarios {
  with_server(small_machine, () => {
    submit("ann", "8 1", ["a ACGTAAAA 1", "b ACGTACCC 1"])
    _ = ask("ann", "SETTINGS 6 1")
    expect ask("ann", "CHECK")
      == "CLASH a b cause=shortened distance=1 read=ACGTAA\nOK clashes=1 listed=1\n"
    _ = ask("ann", "SETTINGS 8 1")
    expect ask("ann", "CHECK") == "OK clashes=0 listed=0\n"
  })
}

test "a tag that's another moved along by one letter doesn't clash with it" with scenarios {
  with_server("", () => {
    submit("ann", "8 1", ["a ACGTACGT 100", "b CGTACGTA 100"])
    expect ask("ann", "CHECK") == no_clashes
    expect ask("ann", "REVIEW").ends_with("OK draft lanes=1 placed=2 returned=0\n")
  })
}

test "a second tag that isn't read sets nothing apart, but CHECK says if it would" with scenarios {
  (tag, other, cause) = each(
    ("ACGT+AAAA", "acgt+aaaa", "identical"),
    ("ACGT+AAAA", "ACGT+ACCC", "tag2-unread"),
    ("ACGT+AAAA", "ACGT+AACC", "similar"),
    ("ACGT+AAAA", "ACGT", "similar"),
    ("ACGTAAAAAAA+AAAA", "ACGTAAAACCC+CCCC", "shortened"),
    // This machine reads only twelve letters.
    ("ACGT+AAAAAAAAAAAAAAA", "ACGT+AAAAAAAAAAAACCC", "tag2-unread"),
    ("ACGTAAAAAAAAAAA", "ACGTAAAAAAAACCC", "shortened"),
  )
  with_server(small_machine, () => {
    submit("ann", "8 1", ["a {tag} 1", "b {other} 1"])
    expect ask("ann", "CHECK")
      == "CLASH a b cause={cause} distance=0 read=ACGTAAAA\nOK clashes=1 listed=1\n"
  })
}

test "an unread second tag is judged in the machine's direction" with scenarios {
  (direction, other, cause) = each(
    ("forward", "AAA", "similar"),
    ("forward", "CCC", "tag2-unread"),
    ("reverse", "AAA", "tag2-unread"),
    ("reverse", "CCC", "similar"),
  )
  with_server("--tag2-direction {direction}", () => {
    submit("ann", "8 1", ["a ACGT+AAACCC 1", "b ACGT+{other} 1"])
    expect ask("ann", "CHECK").starts_with("CLASH a b cause={cause} distance=0 read=ACGTAAAA\n")
  })
}

// ## Review and approval

// These share a lane only if eight letters are read.
const pair: List<Text> = ["a ACGTAAAA 10", "b ACGTACCC 20"]
const pair_is_final = "OK final lanes=1 placed=2 returned=0\n"

test "the final sheet is the draft that was reviewed, and has every sample" with scenarios {
  with_server(small_machine, () => {
    submit("ann", "8 1", ["a AAAAAAAACC 60", "b AAAAAAAAGG 60", "c AAAAAAAATT 30", "d CCCC 10"])
    add_all("ann", ["e GGGGGGGG 101", "f TTTTTTTT 100"])
    expect ask("ann", "APPROVE") == not_reviewed

    draft = """
      [Header]
      Status,draft
      TagLength,8
      Mismatches,1
      [Data]
      Lane,Sample_ID,Index,Reads
      1,a,AAAAAAAA,60
      1,d,CCCC,10
      2,b,AAAAAAAA,60
      [Returned]
      Reason,Sample_ID,Clashes_With
      tag-clash,c,a
      too-large,e,
      no-room,f,
      OK draft lanes=2 placed=3 returned=3

      """
    expect ask("ann", "REVIEW") == draft
    expect ask("ann", "SHEET") == not_approved
    for line in ["APPROVE", "SHEET", "APPROVE", "REVIEW"] {
      expect ask("ann", line) == draft.replace("draft", "final")
    }
  })
}

test "any change cancels an approval, and says so" with scenarios {
  change = each("SETTINGS 7 1", "SETTINGS 9 1", "SETTINGS 8 0", "ADD c TTTT 1", "REMOVE a")
  with_server(small_machine, () => {
    submit("ann", "8 1", pair)
    expect approve("ann").ends_with(pair_is_final)
    expect ask("ann", change).starts_with("NOTE approval-canceled\nOK ")
    expect ask("ann", "SHEET") == not_approved
    expect ask("ann", "APPROVE") == not_reviewed
  })
}

test "changing the settings back restores neither an approval nor a review" with scenarios {
  with_server(small_machine, () => {
    submit("ann", "8 1", pair)
    expect approve("ann").ends_with(pair_is_final)
    _ = ask("ann", "SETTINGS 6 1")
    expect ask("ann", "REVIEW").contains("1,a,ACGTAA,10\n2,b,ACGTAC,20\n")
    expect ask("ann", "SETTINGS 8 1") == "OK agreed tag-length=8 mismatches=1\n"
    expect ask("ann", "SHEET") == not_approved
    expect ask("ann", "APPROVE") == not_reviewed
  })
}

test "a command that changes nothing keeps an approval" with scenarios {
  with_server(small_machine, () => {
    submit("ann", "8 1", pair)
    sheet = approve("ann")
    expect sheet.ends_with(pair_is_final)
    for line in ["SETTINGS 8 1", "SETTINGS 13 1", "ADD a TTTT 1", "REMOVE c", "CHECK", "OOPS"] {
      expect not ask("ann", line).starts_with("NOTE")
      expect ask("ann", "SHEET") == sheet
    }
  })
}

test "a new connection has nothing of an earlier one's" with scenarios {
  with_server(small_machine, () => {
    submit("ann", "8 1", pair)
    expect approve("ann").ends_with(pair_is_final)
    scenarios.close("ann")
    submit("ann", "8 1")
    expect ask("ann", "SHEET") == not_approved
    expect ask("ann", "ADD a ACGT 1") == "OK added a samples=1\n"
  })
}

test "an empty pool has an empty sheet" with scenarios {
  with_server(small_machine, () => {
    submit("ann", "8 1")
    expect ask("ann", "REVIEW").ends_with("OK draft lanes=0 placed=0 returned=0\n")
    expect ask("ann", "APPROVE").ends_with("OK final lanes=0 placed=0 returned=0\n")
  })
}

test "scientists who submit at once each get a sheet of their own" with scenarios {
  with_server(small_machine, () => {
    replies = simulate(only: [], () => tasks.map_index(3, i => {
      ask("client-{i}", "SETTINGS {i + 1} 0\nADD a ACGT 100\nREVIEW\nAPPROVE")
    }))

    for i, tag in ["A", "AC", "ACG"] {
      expect replies[i].contains("Reads\n1,a,{tag},100\n[Returned]")
      expect replies[i].ends_with("OK final lanes=1 placed=1 returned=0\n")
    }
  })
}

// ## Reading the second tag

// These share a lane only while both tags are read.
const trio: List<Text> = ["a AAAA+CCCC 100", "b AAAA+gggg 100", "c TTTT+CCCC 100"]

test "samples that share one tag are told apart by the other" with scenarios {
  with_server("", () => {
    submit("ann", "4 1 4 1", trio)
    expect ask("ann", "CHECK") == no_clashes
    expect ask("ann", "REVIEW") == """
      [Header]
      Status,draft
      TagLength,4
      Mismatches,1
      Tag2Length,4
      Mismatches2,1
      Tag2Direction,forward
      [Data]
      Lane,Sample_ID,Index,Index2,Reads
      1,a,AAAA,CCCC,100
      1,b,AAAA,GGGG,100
      1,c,TTTT,CCCC,100
      [Returned]
      Reason,Sample_ID,Clashes_With
      OK draft lanes=1 placed=3 returned=0

      """
  })
}

test "a sample with no second tag clashes with all that share its first" with scenarios {
  (options, end) = each(
    ("", "2,d,AAAA,,100\n[Returned]\nReason,Sample_ID,Clashes_With\nOK "),
    ("--lanes 1", "[Returned]\nReason,Sample_ID,Clashes_With\ntag-clash,d,a\nOK "),
  )
  with_server(options, () => {
    submit("ann", "4 1 4 1", trio)
    _ = ask("ann", "REVIEW")
    add_all("ann", ["d AAAA 100"])
    expect ask("ann", "CHECK d") == """
      CLASH a d cause=tag2-missing distance=0+0 read=AAAA+CCCC
      CLASH b d cause=tag2-missing distance=0+0 read=AAAA+GGGG
      OK clashes=2 listed=2

      """
    rows = "1,a,AAAA,CCCC,100\n1,b,AAAA,GGGG,100\n1,c,TTTT,CCCC,100\n"
    expect ask("ann", "REVIEW").contains("Reads\n{rows}{end}")
  })
}

test "changing any of the four numbers, or dropping two, cancels a review or an approval"
    with scenarios {
  numbers = each("5 1 4 1", "4 0 4 1", "4 1 5 1", "4 1 4 0", "4 1")
  (steps, note) = each(("REVIEW", ""), ("REVIEW\nAPPROVE", "NOTE approval-canceled\n"))
  with_server("", () => {
    submit("ann", "4 1 4 1", trio)
    _ = ask("ann", steps)
    expect ask("ann", "SETTINGS {numbers}").starts_with("{note}OK agreed ")
    expect ask("ann", "SHEET") == not_approved
    expect ask("ann", "APPROVE") == not_reviewed
  })
}

test "two numbers stop the second tag from being read, and it's kept for later" with scenarios {
  with_server("", () => {
    submit("ann", "4 1 4 1", trio)
    sheet = approve("ann")
    expect ask("ann", "SETTINGS 4 1 4 1") == agreement_to("4 1 4 1")
    expect ask("ann", "SHEET") == sheet
    expect ask("ann", "SETTINGS 4 1 4 0").starts_with("NOTE approval-canceled\nOK agreed ")
    _ = approve("ann")

    expect ask("ann", "SETTINGS 4 1")
      == "NOTE approval-canceled\nOK agreed tag-length=4 mismatches=1\n"
    expect ask("ann", "CHECK")
      == "CLASH a b cause=tag2-unread distance=0 read=AAAA\nOK clashes=1 listed=1\n"
    rows = "1,a,AAAA,100\n1,c,TTTT,100\n2,b,AAAA,100\n"
    expect ask("ann", "REVIEW").contains("Mismatches,1\n[Data]\nLane,Sample_ID,Index,Reads\n{rows}")

    expect ask("ann", "SETTINGS 4 1 4 1") == agreement_to("4 1 4 1")
    expect ask("ann", "APPROVE") == not_reviewed
    expect ask("ann", "CHECK") == no_clashes
  })
}

test "each part of a read has its own tolerance" with scenarios {
  with_server("", () => {
    submit("ann", "4 1 4 0", ["a AAAA+CCCC 100", "b AAAA+CCGG 100", "c AATT+CCCC 100"])
    expect ask("ann", "CHECK")
      == "CLASH a c cause=similar distance=2+0 read=AAAT+CCCC\nOK clashes=1 listed=1\n"
    _ = ask("ann", "SETTINGS 4 1 4 1")
    expect ask("ann", "CHECK") == """
      CLASH a b cause=similar distance=0+2 read=AAAA+CCCG
      CLASH a c cause=similar distance=2+0 read=AAAT+CCCC
      CLASH b c cause=similar distance=2+2 read=AAAT+CCGC
      OK clashes=3 listed=3

      """
  })
}

test "a reverse machine turns the whole second tag, and then cuts it" with scenarios {
  clash = "CLASH a b cause=shortened distance=0+0 read=AACT+ACGG\nOK clashes=1 listed=1\n"
  (direction, report, cut_rows, whole_rows) = each(
    (
      "forward",
      no_clashes,
      "1,a,AACT,AACC,100\n1,b,AACT,TTCC,100\n",
      "1,a,AACT,AACCGT,100\n1,b,AACT,TTCCGT,100\n",
    ),
    (
      "reverse",
      clash,
      "1,a,AACT,ACGG,100\n2,b,AACT,ACGG,100\n",
      "1,a,AACT,ACGGTT,100\n1,b,AACT,ACGGAA,100\n",
    ),
  )
  above_rows = "Tag2Direction,{direction}\n[Data]\nLane,Sample_ID,Index,Index2,Reads\n"
  with_server("--tag2-direction {direction}", () => {
    submit("ann", "4 0 4 0", ["a AACT+AACCGT 100", "b AACT+TTCCGT 100"])
    expect ask("ann", "CHECK") == report
    expect ask("ann", "REVIEW").contains("{above_rows}{cut_rows}")
    _ = ask("ann", "SETTINGS 4 0 8 0")
    expect ask("ann", "REVIEW").contains("{above_rows}{whole_rows}")
  })
}

test "each pair of numbers is negotiated by itself, and a refusal changes neither" with scenarios {
  with_server("--max-tag-length 10", () => {
    _ = receive("ann")
    expect ask("ann", "SETTINGS 10 1 10 1")
      == "OK agreed tag-length=10 mismatches=1 tag2-length=10 mismatches2=1\n"
    expect ask("ann", "SETTINGS 8 1 12 5")
      == "ERR counteroffer tag-length=8 mismatches=1 tag2-length=10 mismatches2=4\n"
    expect ask("ann", "SETTINGS 8 4 8 1")
      == "ERR counteroffer tag-length=8 mismatches=3 tag2-length=8 mismatches2=1\n"
    expect ask("ann", "SETTINGS 8 1 8").starts_with("ERR usage ")
    expect ask("ann", "SETTINGS 8 1 0 0").starts_with("ERR bad-settings ")
    for word in ["ACGT+", "+ACGT", "AC+GT+AC", "ACGT+ACGN", "ACGT+{"A".repeat(33)}"] {
      expect ask("ann", "ADD a {word} 1").starts_with("ERR bad-tag ")
    }

    sheet = ask("ann", "REVIEW")
    expect sheet.contains("\nTagLength,10\nMismatches,1\nTag2Length,10\nMismatches2,1\n")
    expect sheet.contains("Reads\n[Returned]\nReason,Sample_ID,Clashes_With\nOK ")
  })
}

// Eight letters. Numbers below 64 give tags that differ in at least three places.
fn kit_tag(number: Size) -> Text {
  digit_sum = number / 16 + number / 4 % 4 + number % 4
  (nth_tag(number, 3) + nth_tag(digit_sum % 4, 1)).repeat(2)
}

test "a plate of 24 by 16 tags takes one lane, if both are read" with scenarios {
  wells = List.filled_by(384, at => "{kit_tag(at / 16)}+{kit_tag(at % 16)} 1000000")
  with_server("--tag2-direction {each("forward", "reverse")}", () => {
    submit("ann", "8 1 8 1", named("s", wells))
    expect ask("ann", "REVIEW").ends_with("OK draft lanes=1 placed=384 returned=0\n")
    _ = ask("ann", "SETTINGS 8 1")
    expect ask("ann", "REVIEW").ends_with("OK draft lanes=8 placed=192 returned=192\n")
  })
}

// ## How good a plan is

fn two_tag_plate(rows: Size, columns: Size) -> List<Text> {
  List.filled_by(
    rows * columns,
    at => "{nth_tag(at / columns, 8)}+{nth_tag(at % columns, 8)} 1000000",
  )
}

fn expect_totals_in_both_orders(options: Str, numbers: Str, plates: [List<Text>], totals: Str) {
  with_server(options, () => {
    for (connection, order) in [("ann", copy plates), ("bob", plates.reversed())] {
      submit(connection, numbers, named("s", order.flat_map(plate => plate)))
      expect ask(connection, "REVIEW").ends_with("OK draft {totals}\n")
    }
  })
}

test "a one-tag sample is returned in place of the 1,536 that it clashes with" with scenarios {
  single: List<Text> = ["ACGTACGT 100000"]
  plate = List.filled_by(1536, at => "ACGTACGT+{nth_tag(at, 8)} 100000")
  (pool, name) = each((single + plate, "s0"), (plate + single, "s1536"))
  with_server("--lanes 1", () => {
    submit("ann", "8 0 8 0", named("s", pool))
    draft = ask("ann", "REVIEW")
    expect draft.ends_with("OK draft lanes=1 placed=1536 returned=1\n")
    expect draft.contains("\ntag-clash,{name},")
  })
}

test "one-tag samples give way to a plate with two, on one lane" with scenarios {
  plates = [one_tag_plate(24, 1_000_000), two_tag_plate(24, 16)]
  expect_totals_in_both_orders("--lanes 1", "8 0 8 0", plates, "lanes=1 placed=384 returned=24")
}

test "one of eight one-tag sets gives its lane to a plate with two tags" with scenarios {
  plates = List.filled(8, one_tag_plate(12, 1_000_000)) + [two_tag_plate(12, 8)]
  expect_totals_in_both_orders("", "8 0 8 0", plates, "lanes=8 placed=180 returned=12")
}

test "plates of one kit that overfill a run lose only what they must" with scenarios {
  (copies, options, totals) = each(
    (1, "--lanes 2", "lanes=2 placed=176 returned=64"),
    (4, "", "lanes=8 placed=704 returned=256"),
  )
  kinds = [
    one_tag_plate(96, 1_000_000),
    one_tag_plate(48, 8_000_000),
    one_tag_plate(96, 10_000_000),
  ]
  plates = kinds.flat_map(plate => List.filled(copies, plate))
  expect_totals_in_both_orders(options, "8 0", plates, totals)
}

test "four plates with unequal reads take four lanes, though the machine has more" with scenarios {
  is_by_plate = each(false, true)
  pool = List.filled_by(384, at => {
    "{nth_tag(if is_by_plate { at % 96 } else { at / 4 }, 8)} {20_000 * (1 + at * at % 397)}"
  })

  with_server(each("--lanes 4", ""), () => {
    submit("ann", "8 0", named("s", pool))
    expect ask("ann", "REVIEW").ends_with("OK draft lanes=4 placed=384 returned=0\n")
  })
}

// ## Reviewing again

// Reviews 192 samples with many clashes. Returns the names of the placed and the returned ones.
fn review_a_crowded_pool(connection: Str) -> (List<Text>, List<Text>) {
  pool = List.filled_by(192, at => "{nth_tag(1009 * at % 65_536, 8)} 100000")
  submit(connection, "8 2", named("s", pool))
  draft = ask(connection, "REVIEW")
  expect draft.contains("\nOK draft lanes=8 ")
  names = List.filled_by(192, at => "s{at}")
  returned = names.filter(name => draft.contains("\ntag-clash,{name},"))
  placed = names.filter(name => not returned.has(name))
  expect placed.size >= 163 and draft.ends_with(" placed={placed.size} returned={returned.size}\n")
  (placed, returned)
}

test "once the returned samples are removed, the others are all placed again" with scenarios {
  with_server("", () => {
    (placed, returned) = review_a_crowded_pool("ann")
    for name in returned { _ = ask("ann", "REMOVE {name}") }
    expect ask("ann", "REVIEW").ends_with(" placed={placed.size} returned=0\n")
    _ = ask("ann", "REMOVE {placed[0]}")
    expect ask("ann", "REVIEW").ends_with(" placed={placed.size - 1} returned=0\n")
  })
}

test "what a plan placed outlasts its approval, the same settings and a new sample" with scenarios {
  with_server("", () => {
    (placed, returned) = review_a_crowded_pool("ann")
    _ = ask("ann", "APPROVE")
    for at, name in returned {
      expect ask("ann", "REMOVE {name}").starts_with("NOTE approval-canceled\n") == (at == 0)
    }

    _ = ask("ann", "SETTINGS 8 2\nADD big ACGTACGT 500000000")
    expect ask("ann", "APPROVE") == not_reviewed
    draft = ask("ann", "REVIEW")
    expect draft.ends_with(" placed={placed.size} returned=1\n")
    expect draft.contains("\ntoo-large,big,\n")

    _ = ask("ann", "SETTINGS 8 0")
    expect ask("ann", "REVIEW").ends_with("OK draft lanes=1 placed={placed.size} returned=1\n")
  })
}

test "a sample that's removed and added again counts as new" with scenarios {
  with_server("--lanes 1", () => {
    submit("ann", "8 1", ["a AAAAAAAA 100", "b AAAAAAAA 100"])
    first = ask("ann", "REVIEW")
    expect first.contains("\n1,a,AAAAAAAA,100\n") and first.contains("\ntag-clash,b,a\n")

    _ = ask("ann", "REMOVE a")
    add_all("ann", ["a AAAAAAAA 100"])
    second = ask("ann", "REVIEW")
    expect second.contains("\n1,b,AAAAAAAA,100\n") and second.contains("\ntag-clash,a,b\n")
  })
}

test "a sample that was placed gives way to two new ones, but not to one" with scenarios {
  with_server("--lanes 1 --lane-capacity 100", () => {
    submit("ann", "8 1", ["big AAAAAAAA 100"])
    _ = ask("ann", "REVIEW")
    add_all("ann", ["x CCCCCCCC 50"])
    first = ask("ann", "REVIEW")
    expect first.contains("\n1,big,AAAAAAAA,100\n") and first.contains("\nno-room,x,\n")

    add_all("ann", ["y GGGGGGGG 50"])
    second = ask("ann", "REVIEW")
    expect second.contains("\n1,x,CCCCCCCC,50\n1,y,GGGGGGGG,50\n")
    expect second.ends_with("\nno-room,big,\nOK draft lanes=1 placed=2 returned=1\n")
  })
}

// ## Even sheets

// The sheet with other rows in its [Data].
fn with_rows(sheet: Str, rows: [Str]) -> Text {
  (above, _) = sheet.cut_text(",Reads\n")
  (_, below) = sheet.cut_text("[Returned]")
  "{above},Reads\n{rows.join("\n")}\n[Returned]{below else panic("not a sheet")}"
}

test "SHEET even cuts a lane's indexes to its shortest, and changes nothing" with scenarios {
  with_server("", () => {
    submit("ann", "8 1", ["a AAAAAAAA 100", "b CCCCCC 100", "c GGGGGGTT 100"])
    sheet = approve("ann")
    for line in ["SHEET even", "sheet EVEN"] {
      expect ask("ann", line) == """
        [Header]
        Status,final
        TagLength,8
        Mismatches,1
        [Data]
        Lane,Sample_ID,Index,Reads
        1,a,AAAAAA,100
        1,b,CCCCCC,100
        1,c,GGGGGG,100
        [Returned]
        Reason,Sample_ID,Clashes_With
        OK final lanes=1 placed=3 returned=0

        """
    }

    expect ask("ann", "SHEET") == sheet
    expect sheet.contains("\n1,a,AAAAAAAA,100\n1,b,CCCCCC,100\n1,c,GGGGGGTT,100\n")
  })
}

test "other lanes and returned samples don't shorten a lane's indexes" with scenarios {
  with_server("--lanes 2 --lane-capacity 200", () => {
    pool: List<Text> = [
      "a AAAAAAAA 100", "b CCCCCC 100", "c GGGGGGGGGG 100", "d TTTTTTTTT 100", "e ACGT 300",
    ]
    submit("ann", "8 1", pool)
    sheet = approve("ann")
    rows: List<Str> = ["1,a,AAAAAA,100", "1,b,CCCCCC,100", "2,c,GGGGGGGG,100", "2,d,TTTTTTTT,100"]
    expect ask("ann", "SHEET even") == with_rows(sheet, rows)
    expect sheet.ends_with("\ntoo-large,e,\nOK final lanes=2 placed=4 returned=1\n")
  })
}

test "Index2 is cut by itself, and the header keeps the agreed lengths" with scenarios {
  with_server("", () => {
    submit("ann", "8 1 8 1", [
      "a AAAAAAAA+CCCCCC 100",
      "b CCCCCCC+GGGGGGGG 100",
      "c TTTTTTTT+ACACACGT 100",
    ])
    sheet = approve("ann")
    expect sheet.contains("\nTagLength,8\nMismatches,1\nTag2Length,8\n")
    expect ask("ann", "SHEET even") == with_rows(sheet, [
      "1,a,AAAAAAA,CCCCCC,100",
      "1,b,CCCCCCC,GGGGGG,100",
      "1,c,TTTTTTT,ACACAC,100",
    ])
  })
}

test "an empty Index2 empties its lane's others, and the column stays" with scenarios {
  with_server("", () => {
    submit("ann", "8 1 8 1", ["a AAAAAAAA+CCCCCCCC 100", "b GGGGGGGG 100"])
    sheet = approve("ann")
    expect sheet.contains("\nLane,Sample_ID,Index,Index2,Reads\n")
    expect ask("ann", "SHEET even") == with_rows(sheet, ["1,a,AAAAAAAA,,100", "1,b,GGGGGGGG,,100"])

    _ = ask("ann", "SETTINGS 8 1")
    one_tag_sheet = approve("ann")
    expect ask("ann", "SHEET") == one_tag_sheet
    expect ask("ann", "SHEET even") == one_tag_sheet
  })
}

test "Index2 is cut after a reverse machine has turned it" with scenarios {
  with_server("--tag2-direction reverse", () => {
    submit("ann", "8 1 8 1", ["a AAAAAAAA+AACCGGTA 100", "b CCCCCCCC+GGATCA 100"])
    sheet = approve("ann")
    expect sheet.contains("\n1,a,AAAAAAAA,TACCGGTT,100\n1,b,CCCCCCCC,TGATCC,100\n")
    expect ask("ann", "SHEET even")
      == with_rows(sheet, ["1,a,AAAAAAAA,TACCGG,100", "1,b,CCCCCCCC,TGATCC,100"])
  })
}

test "SHEET even needs an approval, and takes no other word" with scenarios {
  with_server("", () => {
    _ = receive("ann")
    expect ask("ann", "SHEET even") == "ERR no-settings send SETTINGS first\n"
    for line in ["SETTINGS 8 1", "REVIEW"] {
      _ = ask("ann", line)
      expect ask("ann", "SHEET even") == not_approved
    }

    sheet = ask("ann", "APPROVE")
    expect sheet.ends_with("OK final lanes=0 placed=0 returned=0\n")
    for line in ["SHEET even", "SHEET"] { expect ask("ann", line) == sheet }
    for line in ["SHEET odd", "SHEET even 6"] {
      expect ask("ann", line) == "ERR usage SHEET [even]\n"
    }

    expect ask("ann", "ADD a ACGTAC 100") == "NOTE approval-canceled\nOK added a samples=1\n"
    expect ask("ann", "SHEET even") == not_approved
  })
}

test "a cut that could confuse two samples is refused, and the approval stays" with scenarios {
  (direction, numbers, first, second, short) = each(
    ("forward", "8 1", "AAAAAAAA", "AAAAACCC", "GGGGGG"),
    ("forward", "8 1 8 1", "AAAAAAAA+CCCCCCCC", "AAAAAAAA+TTTTTTTT", "GGGGGGGG"),
    ("reverse", "8 1 8 1", "AAAAAAAA+CCCAAAAA", "AAAAAAAA+TTTAAAAA", "GGGGGGGG+GGGGGG"),
  )
  with_server("--tag2-direction {direction}", () => {
    submit("ann", numbers, ["a {first} 1", "b {short} 1", "c {second} 1"])
    sheet = approve("ann")
    expect sheet.ends_with("OK final lanes=1 placed=3 returned=0\n")
    expect ask("ann", "SHEET even")
      == "ERR cut-clash a and c could be confused once lane 1 is cut\n"
    expect ask("ann", "SHEET") == sheet
  })
}

test "removing the sample with the short tag lets the sheet be cut" with scenarios {
  with_server("", () => {
    submit("ann", "8 1", ["a AAAAAAAA 100", "b AAAAACCC 100", "c GGGGGG 100"])
    _ = approve("ann")
    expect ask("ann", "SHEET even")
      == "ERR cut-clash a and b could be confused once lane 1 is cut\n"

    _ = ask("ann", "REMOVE c\nREVIEW\nAPPROVE")
    sheet = ask("ann", "SHEET even")
    expect sheet.contains("\n1,a,AAAAAAAA,100\n1,b,AAAAACCC,100\n")
    expect sheet.ends_with("OK final lanes=1 placed=2 returned=0\n")
  })
}

// Going by the cut indexes, d would be blamed on a.
test "a returned sample keeps the reason that was approved" with scenarios {
  with_server("--lanes 1", () => {
    submit("ann", "6 1", ["a AAAAAA 1", "b CCCATT 1", "c GGGG 1", "d CAAATT 1"])
    sheet = approve("ann")
    expect sheet.contains("\ntag-clash,d,b\n")
    expect ask("ann", "SHEET even") == with_rows(sheet, ["1,a,AAAA,1", "1,b,CCCA,1", "1,c,GGGG,1"])
  })
}

// ## Clients that don't read at once

fn send_without_reading(connection: Str, line: Str) {
  expect write_bytes(connection, "{line}\n", 0s).bytes() == ""
}

// Their sheet is more than the simulated network's 64 KB can hold. Each has the longest name, and
// is too large for the small machine's lanes, which makes it quick to plan.
fn bulky_samples() -> List<Text> { List.filled_by(1000, at => "{at.zero_pad(64)} ACGT 101") }

test "a scientist may stop for five minutes partway through a long sheet" with scenarios {
  with_server(small_machine, () => {
    submit("ann", "8 1", bulky_samples())
    send_without_reading("ann", "REVIEW")
    wait(5m)
    expect receive("ann").ends_with("OK draft lanes=0 placed=0 returned=1000\n")
  })
}

test "pauses of under half an hour, before or within any reply, change nothing" with scenarios {
  pause = each(90s, 29m)
  lines = ["CHECK", "REVIEW", "APPROVE", "SHEET", "SETTINGS 9 1", "QUIT"]
  with_server(small_machine, () => {
    submit("prompt", "8 1", bulky_samples())
    replies = lines.map(line => ask("prompt", line))

    submit("slow", "8 1", bulky_samples())
    for at, line in lines {
      // The server can't see when a short reply is read, so two pauses there would be one silence.
      if at == 0 or replies[at - 1].size > 64 << 10 { wait(pause) }
      send_without_reading("slow", line)
      wait(pause)
      expect receive("slow") == replies[at]
    }
  })
}

test "a client that leaves a sheet unread for over half an hour is cut off" with scenarios {
  with_server(small_machine, () => {
    submit("ann", "8 1", bulky_samples())
    send_without_reading("ann", "REVIEW")
    wait(31m)
    expect not receive("ann").contains("OK draft")
  })
}

test "the largest submission can be sent whole before any reply is read" with scenarios {
  tag = "ACGT".repeat(8)
  tag_word = each(tag, "{tag}+{tag}")
  additions = List.filled_by(4096, at => "ADD {at.zero_pad(64)} {tag_word} 1000000000000000\r\n")
  with_server(small_machine, () => {
    client = net.connect("127.0.0.1", 8090)
    client.add("SETTINGS 8 1\n{additions.join("")}QUIT\n")
    expect read_to_end(client).ends_with(" samples=4096\nOK bye\n")
  })
}

// ## Ending the dialogue

// The commands that submit and approve a pool that takes one lane, for a client that sends them all
// before it reads.
fn commands_for(size: Size) -> Text {
  additions = named("sample_", one_tag_plate(size, 1000)).map(sample => "ADD {sample}\n")
  "SETTINGS 8 0\n{additions.join("")}REVIEW\nAPPROVE\n"
}

// Fails if the connection is reset.
fn read_to_end(client: net.Conn) -> Text {
  var replies = List<u8>()
  while client.next() is some(piece) { replies.append(piece) }
  replies.utf8_lossy()
}

test "a last line with no newline isn't carried out" with scenarios {
  with_server("", () => {
    client = net.connect("127.0.0.1", 8090)
    client.add("SETTINGS 8 1\nADD a ACGTACGT 100\nADD b CCCCCCCC 10")
    Net.shutdown(client)
    expect read_to_end(client).ends_with("\nOK added a samples=1\n")
  })
}

test "a blank line after QUIT doesn't lose the replies that are unread" with scenarios {
  size = each(10, 1536)
  with_server("", () => {
    client = net.connect("127.0.0.1", 8090)
    client.add("{commands_for(size)}QUIT\n")
    wait(4s)
    client.add("\n")
    wait(2s)
    expect read_to_end(client).ends_with("OK final lanes=1 placed={size} returned=0\nOK bye\n")
  })
}

test "however a dialogue ends, a client that pauses hears just what a prompt one does"
    with scenarios {
  commands = each(
    "EHLO there\n",
    "x".repeat(2000),
    "QUIT\n",
    "{commands_for(3)}QUIT\n",
    "{commands_for(100)}{"SHEET\n".repeat(50)}QUIT\n",  // The network can't hold the replies.
  )
  afterwards = each("", "\n", "SHEET\nSHE", "x".repeat(100_000))
  pause = each(3s, 14m)
  closes_sending_side = each(false, true)
  with_server("", () => {
    prompt = net.connect("127.0.0.1", 8090)
    prompt.add(commands)
    expected = read_to_end(prompt)

    slow = net.connect("127.0.0.1", 8090)
    slow.add(commands)
    wait(pause)
    slow.add(afterwards)
    if closes_sending_side { Net.shutdown(slow) }
    wait(pause)
    expect read_to_end(slow) == expected
  })
}
