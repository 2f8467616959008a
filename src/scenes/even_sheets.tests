// SHEET even.
import server/scenarios
import ./steps { approve, ask, not_approved, receive, submit, with_server }

with scenarios

// The sheet with other rows in its [Data].
fn with_rows(sheet: Str, rows: [Str]) -> Text {
  (above, _) = sheet.cut_text(",Reads\n")
  (_, below) = sheet.cut_text("[Returned]")
  "{above},Reads\n{rows.join("\n")}\n[Returned]{below else panic("not a sheet")}"
}

test "SHEET even cuts a lane's indexes to its shortest, and changes nothing" {
  with_server("", () => {
    submit("ann", "8 1", ["a AAAAAAAA 100", "b CCCCCC 100", "c GGGGGGTT 100"])
    sheet = approve("ann")
    for line in ["SHEET even", "sheet EVEN"] {
      expect ask("ann", line) == """
        [Header]
        Status,final
        TagLength,8
        Mismatches,1
        [Data]
        Lane,Sample_ID,Index,Reads
        1,a,AAAAAA,100
        1,b,CCCCCC,100
        1,c,GGGGGG,100
        [Returned]
        Reason,Sample_ID,Clashes_With
        OK final lanes=1 placed=3 returned=0

        """
    }

    expect ask("ann", "SHEET") == sheet
    expect sheet.contains("\n1,a,AAAAAAAA,100\n1,b,CCCCCC,100\n1,c,GGGGGGTT,100\n")
  })
}

test "other lanes and returned samples don't shorten a lane's indexes" {
  with_server("--lanes 2 --lane-capacity 200", () => {
    pool: List<Text> = [
      "a AAAAAAAA 100", "b CCCCCC 100", "c GGGGGGGGGG 100", "d TTTTTTTTT 100", "e ACGT 300",
    ]
    submit("ann", "8 1", pool)
    sheet = approve("ann")
    rows: List<Str> = ["1,a,AAAAAA,100", "1,b,CCCCCC,100", "2,c,GGGGGGGG,100", "2,d,TTTTTTTT,100"]
    expect ask("ann", "SHEET even") == with_rows(sheet, rows)
    expect sheet.ends_with("\ntoo-large,e,\nOK final lanes=2 placed=4 returned=1\n")
  })
}

test "Index2 is cut by itself, and the header keeps the agreed lengths" {
  with_server("", () => {
    submit("ann", "8 1 8 1", [
      "a AAAAAAAA+CCCCCC 100",
      "b CCCCCCC+GGGGGGGG 100",
      "c TTTTTTTT+ACACACGT 100",
    ])
    sheet = approve("ann")
    expect sheet.contains("\nTagLength,8\nMismatches,1\nTag2Length,8\n")
    expect ask("ann", "SHEET even") == with_rows(sheet, [
      "1,a,AAAAAAA,CCCCCC,100",
      "1,b,CCCCCCC,GGGGGG,100",
      "1,c,TTTTTTT,ACACAC,100",
    ])
  })
}

test "an empty Index2 empties its lane's others, and the column stays" {
  with_server("", () => {
    submit("ann", "8 1 8 1", ["a AAAAAAAA+CCCCCCCC 100", "b GGGGGGGG 100"])
    sheet = approve("ann")
    expect sheet.contains("\nLane,Sample_ID,Index,Index2,Reads\n")
    expect ask("ann", "SHEET even") == with_rows(sheet, ["1,a,AAAAAAAA,,100", "1,b,GGGGGGGG,,100"])

    _ = ask("ann", "SETTINGS 8 1")
    one_tag_sheet = approve("ann")
    expect ask("ann", "SHEET") == one_tag_sheet
    expect ask("ann", "SHEET even") == one_tag_sheet
  })
}

test "Index2 is cut after a reverse machine has turned it" {
  with_server("--tag2-direction reverse", () => {
    submit("ann", "8 1 8 1", ["a AAAAAAAA+AACCGGTA 100", "b CCCCCCCC+GGATCA 100"])
    sheet = approve("ann")
    expect sheet.contains("\n1,a,AAAAAAAA,TACCGGTT,100\n1,b,CCCCCCCC,TGATCC,100\n")
    expect ask("ann", "SHEET even")
      == with_rows(sheet, ["1,a,AAAAAAAA,TACCGG,100", "1,b,CCCCCCCC,TGATCC,100"])
  })
}

test "SHEET even needs an approval, and takes no other word" {
  with_server("", () => {
    _ = receive("ann")
    expect ask("ann", "SHEET even") == "ERR no-settings send SETTINGS first\n"
    for line in ["SETTINGS 8 1", "REVIEW"] {
      _ = ask("ann", line)
      expect ask("ann", "SHEET even") == not_approved
    }

    sheet = ask("ann", "APPROVE")
    expect sheet.ends_with("OK final lanes=0 placed=0 returned=0\n")
    for line in ["SHEET even", "SHEET"] { expect ask("ann", line) == sheet }
    for line in ["SHEET odd", "SHEET even 6"] {
      expect ask("ann", line) == "ERR usage SHEET [even]\n"
    }

    expect ask("ann", "ADD a ACGTAC 100") == "NOTE approval-canceled\nOK added a samples=1\n"
    expect ask("ann", "SHEET even") == not_approved
  })
}

test "a cut that could confuse two samples is refused, and the approval stays" {
  (direction, numbers, first, second, short) = each(
    ("forward", "8 1", "AAAAAAAA", "AAAAACCC", "GGGGGG"),
    ("forward", "8 1 8 1", "AAAAAAAA+CCCCCCCC", "AAAAAAAA+TTTTTTTT", "GGGGGGGG"),
    ("reverse", "8 1 8 1", "AAAAAAAA+CCCAAAAA", "AAAAAAAA+TTTAAAAA", "GGGGGGGG+GGGGGG"),
  )
  with_server("--tag2-direction {direction}", () => {
    submit("ann", numbers, ["a {first} 1", "b {short} 1", "c {second} 1"])
    sheet = approve("ann")
    expect sheet.ends_with("OK final lanes=1 placed=3 returned=0\n")
    expect ask("ann", "SHEET even")
      == "ERR cut-clash a and c could be confused once lane 1 is cut\n"
    expect ask("ann", "SHEET") == sheet
  })
}

test "removing the sample with the short tag lets the sheet be cut" {
  with_server("", () => {
    submit("ann", "8 1", ["a AAAAAAAA 100", "b AAAAACCC 100", "c GGGGGG 100"])
    _ = approve("ann")
    expect ask("ann", "SHEET even")
      == "ERR cut-clash a and b could be confused once lane 1 is cut\n"

    _ = ask("ann", "REMOVE c\nREVIEW\nAPPROVE")
    sheet = ask("ann", "SHEET even")
    expect sheet.contains("\n1,a,AAAAAAAA,100\n1,b,AAAAACCC,100\n")
    expect sheet.ends_with("OK final lanes=1 placed=2 returned=0\n")
  })
}

// Going by the cut indexes, d would be blamed on a.
test "a returned sample keeps the reason that was approved" {
  with_server("--lanes 1", () => {
    submit("ann", "6 1", ["a AAAAAA 1", "b CCCATT 1", "c GGGG 1", "d CAAATT 1"])
    sheet = approve("ann")
    expect sheet.contains("\ntag-clash,d,b\n")
    expect ask("ann", "SHEET even") == with_rows(sheet, ["1,a,AAAA,1", "1,b,CCCA,1", "1,c,GGGG,1"])
  })
}
