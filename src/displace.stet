// Places more samples, by letting a returned one displace those that are in its way.
import random
import ./arrangements { Arrangement }
import ./efforts

// Stops once `enough` are placed, or the effort is spent. No lane may be over capacity, and
// `smallest_first` has the samples that an empty lane could take.
pub fn improve(
  edit trial: Arrangement,
  smallest_first: [Size],
  enough: Size,
  effort: Int,
  edit rng: random.Rng,
) {
  end = trial.effort + effort
  for lane in 0..trial.machine.lanes { _ = fill(edit trial, lane, smallest_first) }
  var returned = smallest_first.filter(at => trial.division[at] is none)
  while trial.placed < enough and trial.effort < end {
    // The draws favor a small sample, and a lane where it has few clashes.
    at = returned[rng.below(1 + rng.below(returned.size))]
    lanes = List.filled_by(1 + rng.below(trial.machine.lanes), _ => rng.below(trial.machine.lanes))
    lane = lanes.min_by(choice => trial.blockers_by_lane[choice][at]) else panic("a lane was drawn")
    if try_in_lane(edit trial, at, lane, returned, edit rng) {
      returned = smallest_first.filter(other => trial.division[other] is none)
      trial.effort += smallest_first.size
    }
  }
}

// Forces a sample into a lane, moves those that it displaces wherever they fit, and fills the lane
// up again. If that's a loss, it undoes it all and returns false.
fn try_in_lane(
  edit trial: Arrangement,
  at: Size,
  lane: Size,
  returned: [Size],
  edit rng: random.Rng,
) -> Bool {
  placed_before = trial.placed
  room_before = trial.room.sum()
  displaced = make_way(edit trial, at, lane, edit rng)
  trial.move(at, lane)
  start = rng.below(trial.machine.lanes)
  for step in 0..trial.machine.lanes {
    _ = fill(edit trial, (start + step) % trial.machine.lanes, displaced)
  }

  added = fill(edit trial, lane, returned)

  // An even trade may open the way to a gain, so it's kept unless it uses up room that's scarce.
  has_room_to_spare = trial.room.sum() >= room_before or trial.room[lane] >= trial.pool[at].reads
  if trial.placed > placed_before or (trial.placed == placed_before and has_room_to_spare) {
    return true
  }

  for other in added + [at] { trial.move(other, none) }
  for member in displaced { trial.move(member, lane) }
  false
}

// Takes the members that clash with the sample out of the lane, and then others until it has room.
// Lists those that it took out, smallest first.
fn make_way(edit trial: Arrangement, at: Size, lane: Size, edit rng: random.Rng) -> List<Size> {
  var members = trial.members[lane].list()
  trial.effort += members.size + efforts.per_displacement(trial.pool.size)
  var displaced = members.filter(member => trial.clashes[at].has(member))
  for member in displaced { trial.move(member, none) }
  while trial.room[lane] < trial.pool[at].reads {
    member = members.swap_remove(rng.below(members.size))
    if trial.division[member] is none { continue }
    trial.move(member, none)
    displaced.push(member)
  }

  displaced.sorted_by(member => trial.pool[member].reads)
}

// Gives a lane each of these samples that's returned and fits, and lists them.
fn fill(edit trial: Arrangement, lane: Size, smallest_first: [Size]) -> List<Size> {
  var added = List<Size>()
  trial.effort += efforts.per_fill
  for at in smallest_first {
    if trial.pool[at].reads > trial.room[lane] { break }  // The rest are larger.
    trial.effort += 1
    if trial.fits(at, lane) and trial.division[at] is none {
      trial.move(at, lane)
      added.push(at)
    }
  }

  added
}
