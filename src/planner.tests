import random
import /test/support/kit { draw_tag, nth_tag }
import ./helpers { draw_pool, layout, machine_with, one_tag, pool_of, sample_of, tag_of, two_tags }
import ./tags

const one_misread = one_tag(4, 1)

test "samples are packed where taking them by size would return one" {
  pool = pool_of(["a AA 4", "b AC 4", "c AG 3", "d AT 3", "e CA 3", "f CC 3"])
  plan = divide(pool, one_tag(2, 0), machine_with(2, 10))
  expect layout(plan) == "a c d|b e f"
}

test "a chain of clashes takes two lanes, where the submitted order would take three" {
  pool = pool_of(["a AAAA 1", "d CCGG 1", "b AACC 1", "c CCCC 1"])
  expect layout(first_fit(pool, one_misread, machine_with(3, 10))) == "a d|b|c"
  expect layout(divide(pool, one_misread, machine_with(3, 10))) == "d b|a c|"
}

test "a chain of 48 clashing tags takes two lanes, in whatever order it's submitted" {
  // Each tag differs from the one before it in two letters.
  letters = ["A", "C", "G", "T"].map(letter => letter.repeat(32)).join("")
  var pool = List.filled_by(48, i => sample_of("s{i}", letters[2 * i..2 * i + 32], 1 + i % 7))
  var rng = random.new(each(0..4))
  rng.shuffle(edit pool)
  plan = divide(pool, one_tag(32, 1), machine_with(8, 1000))
  expect cost_of(plan) == Cost { returned: 0, lanes: 2 }
}

test "one sample is returned in place of the two that it clashes with" {
  pool = pool_of(["between AACC 1", "a AAAA 1", "c CCCC 1"])
  expect layout(divide(pool, one_misread, machine_with(1, 10))) == "a c"
}

test "of two equal samples, the earlier one is placed" {
  pool = pool_of(["early AAAA 1", "late AAAA 1"])
  expect layout(divide(pool, one_misread, machine_with(1, 10))) == "early"
}

// ## A slow model, for four-letter tags with one misread

fn differ_in_three(first: [tags.Base], second: [tags.Base]) -> Bool {
  first.size == 4 and second.size == 4 and [0, 1, 2, 3].count(at => first[at] != second[at]) >= 3
}

fn can_be_one_lane(members: [Sample], capacity: Int) -> Bool {
  members.sum(member => member.reads) <= capacity and every j in 0..members.size {
    every i in 0..j {
      differ_in_three(members[i].tag, members[j].tag)
        or differ_in_three(members[i].tag2, members[j].tag2)
    }
  }
}

// Works out the fewest lanes for every subset of the pool, which has a bit for each sample, and
// returns the least (samples returned, lanes used).
fn least_cost(pool: [Sample], machine: Sequencer) -> (Int, Int) {
  var fewest_lanes: List<Int> = [0], least = (pool.size, 0)
  for subset in 1..(1 << pool.size) {
    var members = List<Sample>()
    for at, sample in pool {
      if ((subset >> at) & 1) == 1 { members.push(sample) }
    }

    var fewest: Int = if can_be_one_lane(members, machine.lane_capacity) {
      1
    } else {
      machine.lanes + 1
    }

    var part = (subset - 1) & subset
    while part > 0 {
      fewest = min(fewest, fewest_lanes[part] + fewest_lanes[subset - part])
      part = (part - 1) & subset
    }

    fewest_lanes.push(fewest)
    if fewest <= machine.lanes { least = min(least, (pool.size - members.size, fewest)) }
  }

  least
}

fn expect_best_plan(pool: [Sample], machine: Sequencer, settings: Settings = one_misread) {
  plan = divide(pool, settings, machine)
  expect (plan.returned.size, plan.lanes_used()) == least_cost(pool, machine)
}

test "a pool of up to ten gets the best plan that there is" {
  var rng = random.new(1)
  for round in 0..550 {
    pool = draw_pool(edit rng, round % 11, tag_lengths: [4], max_reads: 9)
    expect_best_plan(pool, machine_with(1 + rng.below(4), 6 + rng.below(20)))
  }
}

test "ten samples get the best plan on a machine with many lanes too" {
  lanes = each(5, 6, 7, 8, 9, 10, 64)
  var rng = random.new(lanes)
  for round in 0..40 {
    pool = draw_pool(edit rng, 10, tag_lengths: [4], max_reads: 9, letters: 1 + round % 4)
    expect_best_plan(pool, machine_with(lanes, 6 + rng.below(10)))
  }
}

test "up to ten samples get the best plan when both tags are read, though some have only one" {
  lanes = each(1, 2, 3, 4, 8, 64)
  var rng = random.new(lanes)
  for round in 0..66 {
    var pool =
      draw_pool(edit rng, round % 11, tag_lengths: [4], max_reads: 9, letters: 1 + round % 3)
    for edit sample in pool {
      if rng.below(5) > 0 { sample.tag2 = tag_of(draw_tag(edit rng, 4, letters: 3)) }
    }

    expect_best_plan(pool, machine_with(lanes, 6 + rng.below(20)), two_tags(4, 1, 4, 1))
  }
}

// ## Pools of ordinary size, on the default machine

const lane_capacity = 400_000_000
const exact_tags = one_tag(5, 0)

// Samples with a kit's first `size` tags. The largest needs up to ten times the smallest's reads,
// and together they fill `percent` of one lane.
fn plate(edit rng: random.Rng, name: Str, size: Size, percent: Int) -> List<Sample> {
  shares = List.filled_by(size, _ => 100 + rng.below(900))
  total = shares.sum()
  List.filled_by(size, i => {
    sample_of("{name}-{i}", nth_tag(i, 5), lane_capacity / 100 * percent * shares[i] / total)
  })
}

test "plates that share a kit are placed in full, if each fills 85% of a lane" {
  size = each(24, 48, 96, 384)
  plates = each(4, 8)
  var rng = random.new(each(0..4)), pool = List<Sample>()
  for number in 0..plates {
    pool.append(plate(edit rng, "plate{number}", size / plates, 85))
  }

  rng.shuffle(edit pool)
  expect cost_of(divide(pool, exact_tags, machine_with(8, lane_capacity)))
    == Cost { returned: 0, lanes: plates }
}

test "plates that each nearly fill a lane take one each, however many the machine has" {
  size = each(12, 96)
  plates = each(2, 4, 7)
  percent = each(95, 99)
  var rng = random.new(each(0..2)), pool = List<Sample>()
  for number in 0..plates { pool.append(plate(edit rng, "plate{number}", size, percent)) }
  rng.shuffle(edit pool)

  // A sample that no lane could take doesn't stop the others from being packed.
  pool.append(plate(edit rng, "large", 1, 101))
  for lanes in [plates, 8, 64] {
    expect cost_of(divide(pool, exact_tags, machine_with(lanes, lane_capacity)))
      == Cost { returned: 1, lanes: plates }
  }
}

test "plates that share a kit of two tags are placed in full too" {
  size = each(24, 48, 96, 384)
  plates = each(4, 8)
  var rng = random.new(each(0..4)), pool = List<Sample>()
  for number in 0..plates {
    for sample in plate(edit rng, "plate{number}", size / plates, 85) {
      pool.push(Sample { ..sample, tag: sample.tag[..4], tag2: sample.tag[4..] })
    }
  }

  rng.shuffle(edit pool)
  expect cost_of(divide(pool, two_tags(4, 0, 1, 0), machine_with(8, lane_capacity)))
    == Cost { returned: 0, lanes: plates }
}

test "eight plates from different kits are placed in full, though many of their tags clash" {
  settings = one_tag(6, 1)
  size = each(24, 96, 288)
  var rng = random.new(each(0..2)), pool = List<Sample>()
  for number in 0..8 {
    var members = List<Sample>()
    for sample in plate(edit rng, "plate{number}", size / 8, 70) {
      members.push(Sample { ..sample, tag: tag_apart_from(edit rng, members, settings) })
    }

    pool.append(members)
  }

  rng.shuffle(edit pool)
  expect divide(pool, settings, machine_with(8, lane_capacity)).returned.size == 0
}

fn tag_apart_from(edit rng: random.Rng, others: [Sample], settings: Settings) -> tags.Tag {
  loop {
    tag = tag_of(draw_tag(edit rng, settings.tag.length))
    if not others.any(other => tags.clash(other.tag, tag, settings.tag)) { return tag }
  }
}

test "samples whose tags all differ use no more lanes than their reads need" {
  var rng = random.new(each(0..2))
  percent = each(190, 470, 750)
  pool = plate(edit rng, "s", each(24, 96, 384), percent)
  expect cost_of(divide(pool, exact_tags, machine_with(8, lane_capacity)))
    == Cost { returned: 0, lanes: percent.ceil_div(100) }
}

test "no plan is worse than taking the samples as submitted, largest first or smallest first" {
  settings = one_tag(4, 0)
  machine = machine_with(64, 1000)
  var rng = random.new(each(0..40))
  var pool = draw_pool(edit rng, 60, tag_lengths: [4], max_reads: 9)
  for edit sample in pool { sample.reads = 1 + rng.below(600) }
  chosen = divide(pool, settings, machine)
  smallest_first = pool.sorted_by(sample => sample.reads)
  for order in [copy pool, smallest_first, pool.sorted_by(sample => -sample.reads)] {
    plain = first_fit(order, settings, machine)
    expect (chosen.returned.size, chosen.lanes_used()) <= (plain.returned.size, plain.lanes_used())
  }
}

test "an overfull run returns at most one sample more than its reads force it to" {
  var rng = random.new(each(0..2))
  pool = plate(edit rng, "s", each(24, 48, 96, 384), each(880, 1200))
  var kept = pool.map(sample => Int(sample.reads)).sorted()
  while kept.sum() > 8 * lane_capacity { _ = kept.pop() }

  plan = divide(pool, exact_tags, machine_with(8, lane_capacity))
  expect plan.returned.size <= pool.size - kept.size + 1
}

// ## Pools that can't all be placed, and whose best plan is known

fn well(plate_number: Size, row: Size, column: Size?, reads: Int) -> Sample {
  tag2: Text = if column is some(at) { "+{nth_tag(at, 5)}" } else { "" }
  sample_of("p{plate_number}-{row}-{column else 0}", "{nth_tag(row, 5)}{tag2}", reads)
}

// The pool as it is, backwards and shuffled.
fn expect_placed_in_any_order(pool: [Sample], settings: Settings, lanes: Size, placed: Int) {
  var shuffled = copy pool, rng = random.new(0)
  rng.shuffle(edit shuffled)
  for order in [copy pool, pool.reversed(), shuffled] {
    plan = divide(order, settings, machine_with(lanes, lane_capacity))
    expect pool.size - plan.returned.size == placed
  }
}

test "plates of one kit that overfill a run lose no more than their tags and reads force" {
  lanes = each(1, 2, 4, 8)
  has_equal_reads = each(true, false)
  var rng = random.new(10 * lanes + each(0..3)), pool = List<Sample>()
  for number in 0..lanes + 1 + rng.below(lanes + 1) {
    usual = (1 + rng.below(15)) * 1_000_000
    for row in 0..[24, 48, 96][rng.below(3)] {
      reads = if has_equal_reads { usual } else { rng.between(usual / 2, usual * 2) }
      pool.push(well(number, row, none, reads))
    }
  }

  // No plan beats the smallest samples that the run has room for, with one of a tag for each lane.
  var kept = List<Sample>(), room = lanes * lane_capacity
  for sample in pool.sorted_by(sample => sample.reads) {
    if sample.reads <= room and kept.count(other => other.tag == sample.tag) < lanes {
      kept.push(sample)
      room -= sample.reads
    }
  }

  expect_placed_in_any_order(pool, exact_tags, lanes, kept.size)
}

test "for each first tag, the lanes go to the plates that have the most samples with it" {
  lanes = each(1, 2, 4, 8)
  var rng = random.new(10 * lanes + each(0..4)), pool = List<Sample>()

  // A plate with one column has no second tags. Any two plates clash in each row that they share.
  var shapes = List.filled_by(lanes + rng.below(3), _ => (4 + rng.below(21), 1))
  for _ in 0..1 + rng.below(3) { shapes.push((4 + rng.below(21), 2 + rng.below(11))) }
  for number, (rows, columns) in shapes {
    reads = 1 + rng.below(200_000)
    for row in 0..rows {
      for column in 0..columns {
        pool.push(well(number, row, if columns > 1 { column } else { none }, reads))
      }
    }
  }

  var most = 0
  for row in 0..24 {
    widths = shapes.filter(((rows, _)) => row < rows).map(((_, columns)) => columns)
    most += widths.sorted().last_items(lanes).sum()
  }

  expect_placed_in_any_order(pool, two_tags(5, 0, 5, 0), lanes, most)
}

// The lane has room for 199 of the plate, which take 13 of its rows. The other 11 tags are free.
test "a lane is shared between one-tag samples and part of a plate that overfills it" {
  single = List.filled_by(24, row => well(0, row, none, 100_000))
  double = List.filled_by(384, at => well(1, at / 16, at % 16, 2_000_000))
  expect_placed_in_any_order(single + double, two_tags(5, 0, 5, 0), 1, 210)
}

// ## No plan gets worse

// Random tags and reads, from a few clashes and lanes to spare, to many and an overfull run.
fn random_pool(number: Size) -> (List<Sample>, Settings, Sequencer) {
  var rng = random.new(number)
  size = [12, 20, 40, 100][number % 4]
  pool = draw_pool(edit rng, size, tag_lengths: [4, 5, 6], max_reads: [30, 200, 700][number % 3])
  (pool, one_tag(6, number / 12 % 2), machine_with([2, 8, 64][number / 24], 1000))
}

// The samples that were returned and the lanes that were used, when these were first planned.
const recorded_costs = """
  0/1 0/2 26/2 0/2 0/2 10/2 0/1 57/2 4/2 0/2 12/2 82/2
  1/2 4/2 28/2 67/2 1/2 11/2 13/2 71/2 6/2 6/2 19/2 80/2
  0/1 0/2 10/8 0/3 0/2 0/8 0/2 10/8 0/3 0/1 0/5 55/8
  0/2 0/5 12/8 8/8 0/3 0/8 0/5 17/8 0/6 0/4 0/6 53/8
  0/2 0/3 0/17 0/4 0/2 0/8 0/2 0/10 0/6 0/1 0/5 0/32
  0/3 0/4 0/15 0/9 0/3 0/7 0/6 0/12 0/7 0/4 0/6 0/35
  """

test "no pool gets a worse plan than it's recorded to have had" {
  number = each(0..72)
  (pool, settings, machine) = random_pool(number)
  plan = divide(pool, settings, machine)
  recorded = recorded_costs.words().list()[number].split('/').filter_map(part => part.to_int())
  expect (plan.returned.size, plan.lanes_used()) <= (recorded[0], recorded[1])
}
