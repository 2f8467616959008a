// SETTINGS, ADD and REMOVE.
import server/scenarios
import ./steps { ask, receive, small_greeting, small_machine, submit, with_server }

with scenarios

// ## Settings

test "settings that can't be met get a counteroffer, which can be taken up" {
  with_server(small_machine, () => {
    expect receive("ann") == small_greeting
    expect ask("ann", "SETTINGS 13 1") == "ERR counteroffer tag-length=12 mismatches=1\n"
    expect ask("ann", "SETTINGS 8 4") == "ERR counteroffer tag-length=8 mismatches=3\n"
    expect ask("ann", "SETTINGS 999 999") == "ERR counteroffer tag-length=12 mismatches=5\n"
    expect ask("ann", "SETTINGS 12 5") == "OK agreed tag-length=12 mismatches=5\n"
  })
}

test "settings have to be pairs of numbers in range" {
  with_server(small_machine, () => {
    expect ask("ann", "SETTINGS 8")
      == "{small_greeting}ERR usage SETTINGS tag-length mismatches [tag2-length mismatches2]\n"
    for numbers in ["0 0", "8 -1", "eight 1", "8 1.5", "99999999999999999999 1"] {
      expect ask("ann", "SETTINGS {numbers}").starts_with("ERR bad-settings ")
    }
  })
}

test "each pair of numbers is negotiated by itself, and a refusal changes neither" {
  with_server("--max-tag-length 10", () => {
    _ = receive("ann")
    expect ask("ann", "SETTINGS 10 1 10 1")
      == "OK agreed tag-length=10 mismatches=1 tag2-length=10 mismatches2=1\n"
    expect ask("ann", "SETTINGS 8 1 12 5")
      == "ERR counteroffer tag-length=8 mismatches=1 tag2-length=10 mismatches2=4\n"
    expect ask("ann", "SETTINGS 8 4 8 1")
      == "ERR counteroffer tag-length=8 mismatches=3 tag2-length=8 mismatches2=1\n"
    expect ask("ann", "SETTINGS 8 1 8").starts_with("ERR usage ")
    expect ask("ann", "SETTINGS 8 1 0 0").starts_with("ERR bad-settings ")
    for word in ["ACGT+", "+ACGT", "AC+GT+AC", "ACGT+ACGN", "ACGT+{"A".repeat(33)}"] {
      expect ask("ann", "ADD a {word} 1").starts_with("ERR bad-tag ")
    }

    sheet = ask("ann", "REVIEW")
    expect sheet.contains("\nTagLength,10\nMismatches,1\nTag2Length,10\nMismatches2,1\n")
    expect sheet.contains("Reads\n[Returned]\nReason,Sample_ID,Clashes_With\nOK ")
  })
}

// ## Samples

test "settings come before samples, and a counteroffer isn't an agreement" {
  with_server(small_machine, () => {
    _ = ask("ann", "SETTINGS 13 1")
    for line in ["ADD liver ACGT 1", "REMOVE liver", "CHECK", "REVIEW", "APPROVE", "SHEET"] {
      expect ask("ann", line) == "ERR no-settings send SETTINGS first\n"
    }
  })
}

test "a name is taken until its sample is removed" {
  with_server(small_machine, () => {
    submit("ann", "8 1")
    expect ask("ann", "ADD liver acgtacgt 10") == "OK added liver samples=1\n"
    expect ask("ann", "ADD liver TTTTTTTT 10") == "ERR duplicate-name\n"
    expect ask("ann", "REMOVE lung") == "ERR unknown-sample\n"
    expect ask("ann", "REMOVE liver") == "OK removed liver samples=0\n"
    expect ask("ann", "ADD liver TTTTTTTT 10") == "OK added liver samples=1\n"
  })
}

test "a malformed sample is refused with its reason" {
  with_server(small_machine, () => {
    submit("ann", "8 1")
    expect ask("ann", "ADD liver ACGT") == "ERR usage ADD name tag[+tag2] reads\n"
    for name in ["a,b", "=A1", "-A1", "lëver", "x".repeat(65)] {
      expect ask("ann", "ADD {name} ACGT 1").starts_with("ERR bad-name ")
    }

    expect ask("ann", "ADD liver ACGN 1").starts_with("ERR bad-tag ")
    for reads in ["0", "-1", "5M", "1000000000000001", "99999999999999999999"] {
      expect ask("ann", "ADD liver ACGT {reads}").starts_with("ERR bad-reads ")
    }

    name = "x".repeat(64)
    expect ask("ann", "ADD {name} ACGT 1000000000000000") == "OK added {name} samples=1\n"
  })
}
