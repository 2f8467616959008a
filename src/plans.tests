import ./helpers { layout, machine_with, one_tag, pool_of, sample_of }

fn two_lanes_of_ten(lines: [Str]) -> Plan {
  first_fit(pool_of(lines), one_tag(4, 1), machine_with(2, 10))
}

fn Plan.reasons(self) -> List<Reason> { @returned.map(sample => @reason_for(sample)) }

expect two_lanes_of_ten([]).lanes_used() == 0

test "a lane can be filled exactly, and no further" {
  expect layout(two_lanes_of_ten(["a AAAA 6", "b CCCC 4", "c GGGG 1"])) == "a b|c"
}

test "tags that clash once they're shortened go in separate lanes" {
  expect layout(two_lanes_of_ten(["a AAAAGGGG 1", "b AAAATTTT 1", "c CCCC 1"])) == "a c|b"
}

test "a sample that no lane can take is returned with its reason" {
  plan = two_lanes_of_ten(["a AAAA 10", "b AAAC 5", "c CCCC 11", "d GGGG 10", "e AACC 5"])
  expect layout(plan) == "a|b"
  expect plan.reasons() == [:too_large, :no_room, :tag_clash("b")]
}

test "filling up keeps the lanes' samples together, and leaves no empty lane before them" {
  var lanes = two_lanes_of_ten(["a AAAA 1", "b AAAA 1", "c AAAC 1"]).lanes
  expect lanes[0].try_remove(sample_of("a", "AAAA", 1))
  expect layout(fill_up(lanes, [], one_tag(4, 1), machine_with(2, 10))) == "b|"

  others = pool_of(["c AAAC 1", "d CCCC 9", "e AACC 1"])
  expect layout(fill_up(lanes, others, one_tag(4, 1), machine_with(2, 10))) == "b d|c"
}

test "a clash isn't blamed if the lanes then filled up" {
  plan = two_lanes_of_ten(["a AAAA 1", "b AAAA 1", "c AAAA 1", "d CCCC 9", "e GGGG 9"])
  expect plan.reasons() == [:no_room]
}
