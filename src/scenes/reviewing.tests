// How good the plans that REVIEW gives are.
import server/scenarios
import /test/support/kit { nth_tag }
import ./steps { add_all, ask, named, not_reviewed, one_tag_plate, submit, with_server }

with scenarios

// ## A first review

fn two_tag_plate(rows: Size, columns: Size) -> List<Text> {
  List.filled_by(
    rows * columns,
    at => "{nth_tag(at / columns, 8)}+{nth_tag(at % columns, 8)} 1000000",
  )
}

fn expect_totals_in_both_orders(options: Str, numbers: Str, plates: [List<Text>], totals: Str) {
  with_server(options, () => {
    for (connection, order) in [("ann", copy plates), ("bob", plates.reversed())] {
      submit(connection, numbers, named("s", order.flat_map(plate => plate)))
      expect ask(connection, "REVIEW").ends_with("OK draft {totals}\n")
    }
  })
}

test "a one-tag sample is returned in place of the 1,536 that it clashes with" {
  single: List<Text> = ["ACGTACGT 100000"]
  plate = List.filled_by(1536, at => "ACGTACGT+{nth_tag(at, 8)} 100000")
  (pool, name) = each((single + plate, "s0"), (plate + single, "s1536"))
  with_server("--lanes 1", () => {
    submit("ann", "8 0 8 0", named("s", pool))
    draft = ask("ann", "REVIEW")
    expect draft.ends_with("OK draft lanes=1 placed=1536 returned=1\n")
    expect draft.contains("\ntag-clash,{name},")
  })
}

test "one-tag samples give way to a plate with two, on one lane" {
  plates = [one_tag_plate(24, 1_000_000), two_tag_plate(24, 16)]
  expect_totals_in_both_orders("--lanes 1", "8 0 8 0", plates, "lanes=1 placed=384 returned=24")
}

test "one of eight one-tag sets gives its lane to a plate with two tags" {
  plates = List.filled(8, one_tag_plate(12, 1_000_000)) + [two_tag_plate(12, 8)]
  expect_totals_in_both_orders("", "8 0 8 0", plates, "lanes=8 placed=180 returned=12")
}

test "plates of one kit that overfill a run lose only what they must" {
  (copies, options, totals) = each(
    (1, "--lanes 2", "lanes=2 placed=176 returned=64"),
    (4, "", "lanes=8 placed=704 returned=256"),
  )
  kinds = [
    one_tag_plate(96, 1_000_000),
    one_tag_plate(48, 8_000_000),
    one_tag_plate(96, 10_000_000),
  ]
  plates = kinds.flat_map(plate => List.filled(copies, plate))
  expect_totals_in_both_orders(options, "8 0", plates, totals)
}

test "four plates with unequal reads take four lanes, though the machine has more" {
  is_by_plate = each(false, true)
  pool = List.filled_by(384, at => {
    "{nth_tag(if is_by_plate { at % 96 } else { at / 4 }, 8)} {20_000 * (1 + at * at % 397)}"
  })

  with_server(each("--lanes 4", ""), () => {
    submit("ann", "8 0", named("s", pool))
    expect ask("ann", "REVIEW").ends_with("OK draft lanes=4 placed=384 returned=0\n")
  })
}

// ## Reviewing again

// Reviews 192 samples with many clashes. Returns the names of the placed and the returned ones.
fn review_a_crowded_pool(connection: Str) -> (List<Text>, List<Text>) {
  pool = List.filled_by(192, at => "{nth_tag(1009 * at % 65_536, 8)} 100000")
  submit(connection, "8 2", named("s", pool))
  draft = ask(connection, "REVIEW")
  expect draft.contains("\nOK draft lanes=8 ")
  names = List.filled_by(192, at => "s{at}")
  returned = names.filter(name => draft.contains("\ntag-clash,{name},"))
  placed = names.filter(name => not returned.has(name))
  expect placed.size >= 163 and draft.ends_with(" placed={placed.size} returned={returned.size}\n")
  (placed, returned)
}

test "once the returned samples are removed, the others are all placed again" {
  with_server("", () => {
    (placed, returned) = review_a_crowded_pool("ann")
    for name in returned { _ = ask("ann", "REMOVE {name}") }
    expect ask("ann", "REVIEW").ends_with(" placed={placed.size} returned=0\n")
    _ = ask("ann", "REMOVE {placed[0]}")
    expect ask("ann", "REVIEW").ends_with(" placed={placed.size - 1} returned=0\n")
  })
}

test "what a plan placed outlasts its approval, the same settings and a new sample" {
  with_server("", () => {
    (placed, returned) = review_a_crowded_pool("ann")
    _ = ask("ann", "APPROVE")
    for at, name in returned {
      expect ask("ann", "REMOVE {name}").starts_with("NOTE approval-canceled\n") == (at == 0)
    }

    _ = ask("ann", "SETTINGS 8 2\nADD big ACGTACGT 500000000")
    expect ask("ann", "APPROVE") == not_reviewed
    draft = ask("ann", "REVIEW")
    expect draft.ends_with(" placed={placed.size} returned=1\n")
    expect draft.contains("\ntoo-large,big,\n")

    _ = ask("ann", "SETTINGS 8 0")
    expect ask("ann", "REVIEW").ends_with("OK draft lanes=1 placed={placed.size} returned=1\n")
  })
}

test "a sample that's removed and added again counts as new" {
  with_server("--lanes 1", () => {
    submit("ann", "8 1", ["a AAAAAAAA 100", "b AAAAAAAA 100"])
    first = ask("ann", "REVIEW")
    expect first.contains("\n1,a,AAAAAAAA,100\n") and first.contains("\ntag-clash,b,a\n")

    _ = ask("ann", "REMOVE a")
    add_all("ann", ["a AAAAAAAA 100"])
    second = ask("ann", "REVIEW")
    expect second.contains("\n1,b,AAAAAAAA,100\n") and second.contains("\ntag-clash,a,b\n")
  })
}

test "a sample that was placed gives way to two new ones, but not to one" {
  with_server("--lanes 1 --lane-capacity 100", () => {
    submit("ann", "8 1", ["big AAAAAAAA 100"])
    _ = ask("ann", "REVIEW")
    add_all("ann", ["x CCCCCCCC 50"])
    first = ask("ann", "REVIEW")
    expect first.contains("\n1,big,AAAAAAAA,100\n") and first.contains("\nno-room,x,\n")

    add_all("ann", ["y GGGGGGGG 50"])
    second = ask("ann", "REVIEW")
    expect second.contains("\n1,x,CCCCCCCC,50\n1,y,GGGGGGGG,50\n")
    expect second.ends_with("\nno-room,big,\nOK draft lanes=1 placed=2 returned=1\n")
  })
}
