// Proposes a division by choosing samples for the run as a whole, and only then fitting them to its
// lanes.
import bitset { BitSet }
import random
import ./arrangements { Arrangement }
import ./balance
import ./displace
import ./divisions { Cost, Division }
import ./efforts
import ./samples { Sample }
import ./sequencer { Sequencer }

// Looks for a division that returns fewer samples than a plan with this cost.
pub fn return_fewer(
  pool: [Sample],
  clashes: [BitSet],
  machine: Sequencer,
  cost: Cost,
) -> Division? {
  placed = pool.size - cost.returned
  if placed == divisions.most_that_fit(pool, machine) { return none }
  trial = pack(pool, clashes, machine)
  if trial.placed > placed { trial.division } else { none }
}

// Looks for a division that places the same samples as a plan with this cost, on fewer lanes. It
// packs them as a smaller machine would.
pub fn use_fewer_lanes(
  pool: [Sample],
  clashes: [BitSet],
  machine: Sequencer,
  cost: Cost,
) -> Division? {
  // No lane can be spared while a returned sample could use it.
  placed = pool.size - cost.returned
  if placed < placeable(pool, machine).size { return none }

  // The fewest is tried first, since it's often enough, and then the range is halved.
  var best: Division? = none, enough = cost.lanes
  var fewest = fewest_lanes(pool, clashes, machine), lanes = fewest
  while fewest < enough {
    trial = pack(pool, clashes, Sequencer { ..machine, lanes })
    if trial.placed == placed {
      best = trial.division
      enough = lanes
    } else {
      fewest = lanes + 1
    }

    lanes = (fewest + enough) / 2
  }

  best
}

// The placeable samples need at least this many, for their reads or for a group that all clash.
fn fewest_lanes(pool: [Sample], clashes: [BitSet], machine: Sequencer) -> Size {
  var group = BitSet(), reads = 0
  for at in placeable(pool, machine).sorted_by(at => -clashes[at].count()) {
    if clashes[at].has_all(group) { group.add(at) }
    reads += pool[at].reads
  }

  max(group.count(), reads.ceil_div(machine.lane_capacity))
}

// The samples that an empty lane could take.
fn placeable(pool: [Sample], machine: Sequencer) -> List<Size> {
  List.filled_by(pool.size, at => Size(at)).filter(at => pool[at].reads <= machine.lane_capacity)
}

// Places as many samples as it can.
fn pack(pool: [Sample], clashes: [BitSet], machine: Sequencer) -> Arrangement {
  effort = efforts.for_packing_step(pool.size)
  most = divisions.most_that_fit(pool, machine)
  counts = clashes.map(others => others.count())

  // Samples with the same first tag are returned together, which may free their lane for another.
  smallest_first =
    placeable(pool, machine).sorted_by(at => (pool[at].reads, pool[at].tag.map(base => Int(base))))

  // Small samples leave the most room, and those with few clashes shut the fewest others out. When
  // all could be placed, it's easier to begin with those that have many.
  fewest_clashes_first = smallest_first.sorted_by(at => counts[at])
  most_clashes_first = smallest_first.sorted_by(at => -counts[at])

  var rng = random.new(0), best = Arrangement(pool, clashes, machine)
  for order in [smallest_first[..], fewest_clashes_first[..], most_clashes_first[..]] {
    var trial = Arrangement(pool, clashes, machine)
    choose(edit trial, order, smallest_first)
    if trial.placed <= best.placed { continue }
    balance.relieve(edit trial, effort, edit rng)
    if trial.placed > best.placed { best = trial }
    if best.placed == most { return best }
  }

  displace.improve(edit best, smallest_first, most, effort, edit rng)
  best
}

// Gives each sample, in order, the first lane where it has no clash, however full that is. Of
// those, it places the smallest that the run as a whole has room for.
fn choose(edit trial: Arrangement, order: [Size], smallest_first: [Size]) {
  var lanes = List.filled(trial.machine.lanes, BitSet())
  for at in order {
    if edit lanes.first_where(members => not members.has_any(trial.clashes[at])) is some(members) {
      members.add(at)
    }
  }

  for at in smallest_first {
    if trial.pool[at].reads > trial.room.sum() { break }
    trial.move(at, lanes.find_where(members => members.has(at)))
  }
}
