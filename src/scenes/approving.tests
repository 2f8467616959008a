// APPROVE and SHEET, and what cancels an approval.
import server/scenarios
import ./steps { add_all, approve, ask, small_machine, submit, with_server }

with scenarios

test "the final sheet is the draft that was reviewed, and has every sample" {
  with_server(small_machine, () => {
    submit("ann", "8 1", ["a AAAAAAAACC 60", "b AAAAAAAAGG 60", "c AAAAAAAATT 30", "d CCCC 10"])
    add_all("ann", ["e GGGGGGGG 101", "f TTTTTTTT 100"])
    expect ask("ann", "APPROVE") == steps.not_reviewed

    draft = """
      [Header]
      Status,draft
      TagLength,8
      Mismatches,1
      [Data]
      Lane,Sample_ID,Index,Reads
      1,a,AAAAAAAA,60
      1,d,CCCC,10
      2,b,AAAAAAAA,60
      [Returned]
      Reason,Sample_ID,Clashes_With
      tag-clash,c,a
      too-large,e,
      no-room,f,
      OK draft lanes=2 placed=3 returned=3

      """
    expect ask("ann", "REVIEW") == draft
    expect ask("ann", "SHEET") == steps.not_approved
    for line in ["APPROVE", "SHEET", "APPROVE", "REVIEW"] {
      expect ask("ann", line) == draft.replace("draft", "final")
    }
  })
}

test "an empty pool has an empty sheet" {
  with_server(small_machine, () => {
    submit("ann", "8 1")
    expect ask("ann", "REVIEW").ends_with("OK draft lanes=0 placed=0 returned=0\n")
    expect ask("ann", "APPROVE").ends_with("OK final lanes=0 placed=0 returned=0\n")
  })
}

test "any change cancels an approval, and says so" {
  change = each("SETTINGS 7 1", "SETTINGS 9 1", "SETTINGS 8 0", "ADD c TTTT 1", "REMOVE a")
  with_server(small_machine, () => {
    submit("ann", "8 1", steps.pair)
    expect approve("ann").ends_with(steps.pair_is_final)
    expect ask("ann", change).starts_with("NOTE approval-canceled\nOK ")
    expect ask("ann", "SHEET") == steps.not_approved
    expect ask("ann", "APPROVE") == steps.not_reviewed
  })
}

test "changing any of the four numbers, or dropping two, cancels a review or an approval" {
  numbers = each("5 1 4 1", "4 0 4 1", "4 1 5 1", "4 1 4 0", "4 1")
  (commands, note) = each(("REVIEW", ""), ("REVIEW\nAPPROVE", "NOTE approval-canceled\n"))
  with_server("", () => {
    submit("ann", "4 1 4 1", steps.trio)
    _ = ask("ann", commands)
    expect ask("ann", "SETTINGS {numbers}").starts_with("{note}OK agreed ")
    expect ask("ann", "SHEET") == steps.not_approved
    expect ask("ann", "APPROVE") == steps.not_reviewed
  })
}

test "changing the settings back restores neither an approval nor a review" {
  with_server(small_machine, () => {
    submit("ann", "8 1", steps.pair)
    expect approve("ann").ends_with(steps.pair_is_final)
    _ = ask("ann", "SETTINGS 6 1")
    expect ask("ann", "REVIEW").contains("1,a,ACGTAA,10\n2,b,ACGTAC,20\n")
    expect ask("ann", "SETTINGS 8 1") == "OK agreed tag-length=8 mismatches=1\n"
    expect ask("ann", "SHEET") == steps.not_approved
    expect ask("ann", "APPROVE") == steps.not_reviewed
  })
}

test "a command that changes nothing keeps an approval" {
  with_server(small_machine, () => {
    submit("ann", "8 1", steps.pair)
    sheet = approve("ann")
    expect sheet.ends_with(steps.pair_is_final)
    for line in ["SETTINGS 8 1", "SETTINGS 13 1", "ADD a TTTT 1", "REMOVE c", "CHECK", "OOPS"] {
      expect not ask("ann", line).starts_with("NOTE")
      expect ask("ann", "SHEET") == sheet
    }
  })
}
