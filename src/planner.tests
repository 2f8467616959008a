import random
import ./helpers { layout, machine_with, pool_of }
import ./tags

const one_misread = Settings { tag_length: 4, mismatches: 1 }

test "samples are packed where taking them by size would return one" {
  pool = pool_of(["a AA 4", "b AC 4", "c AG 3", "d AT 3", "e CA 3", "f CC 3"])
  plan = divide(pool, Settings { tag_length: 2, mismatches: 0 }, machine_with(2, 10))
  expect layout(plan) == "a c d|b e f"
}

test "a chain of clashes takes two lanes, where the submitted order would take three" {
  pool = pool_of(["a AAAA 1", "d CCGG 1", "b AACC 1", "c CCCC 1"])
  expect layout(first_fit(pool, one_misread, machine_with(3, 10))) == "a d|b|c"
  expect layout(divide(pool, one_misread, machine_with(3, 10))) == "d b|a c|"
}

test "one sample is returned in place of the two that it clashes with" {
  pool = pool_of(["between AACC 1", "a AAAA 1", "c CCCC 1"])
  expect layout(divide(pool, one_misread, machine_with(1, 10))) == "a c"
}

test "of two equal samples, the earlier one is placed" {
  pool = pool_of(["early AAAA 1", "late AAAA 1"])
  expect layout(divide(pool, one_misread, machine_with(1, 10))) == "early"
}

// ## A slow model, for four-letter tags with one misread

fn may_join(members: [Sample], sample: Sample, capacity: Int) -> Bool {
  members.sum(member => member.reads) + sample.reads <= capacity
    and members.all(member => [0, 1, 2, 3].count(at => member.tag[at] != sample.tag[at]) >= 3)
}

// Tries every lane for every sample, and returns the least (samples returned, lanes used).
fn least_cost(pool: [Sample], edit lanes: List<List<Sample>>, capacity: Int) -> (Int, Int) {
  sample = pool.first() else return (0, lanes.count(lane => not lane.is_empty()))
  (returned, used) = least_cost(pool[1..], edit lanes, capacity)
  var least = (returned + 1, used)
  for at in 0..lanes.size {
    if not may_join(lanes[at], sample, capacity) { continue }
    lanes[at].push(sample)
    least = min(least, least_cost(pool[1..], edit lanes, capacity))
    _ = lanes[at].pop()
  }

  least
}

test "a pool of up to ten gets the best plan that there is" {
  var rng = random.new(1)
  for round in 0..550 {
    pool = List.filled_by(round % 11, i => Sample {
      name: "s{i}",
      tag: List.filled_by(4, _ => tags.Base.all[rng.below(4)]),
      reads: 1 + rng.below(9),
    })

    machine = machine_with(1 + rng.below(4), 6 + rng.below(20))
    var lanes = List.filled(machine.lanes, List<Sample>())
    plan = divide(pool, one_misread, machine)
    expect (plan.returned.size, plan.lanes_used())
      == least_cost(pool, edit lanes, machine.lane_capacity)
  }
}
