// Places more samples, by letting a returned one displace those that are in its way.
import random
import ./arrangements { Arrangement }

// Stops once `enough` are placed, or the effort is spent. No lane may be over capacity, and
// `smallest_first` has the samples that an empty lane could take.
pub fn improve(
  edit run: Arrangement,
  smallest_first: [Size],
  enough: Size,
  effort: Int,
  edit rng: random.Rng,
) {
  end = run.effort + effort
  for lane in 0..run.machine.lanes { _ = fill(edit run, lane, smallest_first) }
  var returned = smallest_first.filter(at => run.division[at] is none)
  while run.placed < enough and run.effort < end {
    // The draws favor a small sample, and a lane where it has few clashes.
    at = returned[rng.below(1 + rng.below(returned.size))]
    lanes = List.filled_by(1 + rng.below(run.machine.lanes), _ => rng.below(run.machine.lanes))
    lane = lanes.min_by(choice => run.blockers[choice][at]) else panic("a lane was drawn")
    if try_in_lane(edit run, at, lane, returned, edit rng) {
      returned = smallest_first.filter(other => run.division[other] is none)
      run.effort += smallest_first.size
    }
  }
}

// Forces a sample into a lane, moves those that it displaces wherever they fit, and fills the lane
// up again. If that's a loss, it undoes it all and returns false.
fn try_in_lane(
  edit run: Arrangement,
  at: Size,
  lane: Size,
  returned: [Size],
  edit rng: random.Rng,
) -> Bool {
  placed_before = run.placed
  room_before = run.room.sum()
  displaced = make_way(edit run, at, lane, edit rng)
  run.move(at, lane)
  start = rng.below(run.machine.lanes)
  for step in 0..run.machine.lanes {
    _ = fill(edit run, (start + step) % run.machine.lanes, displaced)
  }

  added = fill(edit run, lane, returned)

  // An even trade may open the way to a gain, so it's kept unless it uses up room that's scarce.
  has_room_to_spare = run.room.sum() >= room_before or run.room[lane] >= run.pool[at].reads
  if run.placed > placed_before or (run.placed == placed_before and has_room_to_spare) {
    return true
  }

  for other in added + [at] { run.move(other, none) }
  for member in displaced { run.move(member, lane) }
  false
}

// Returns the members that clash with the sample, and then others until it has room. The result
// lists them, smallest first.
fn make_way(edit run: Arrangement, at: Size, lane: Size, edit rng: random.Rng) -> List<Size> {
  var members = run.members[lane].list()
  run.effort += members.size + 4 * run.effort_per_set()
  var displaced = members.filter(member => run.clashes[at].has(member))
  for member in displaced { run.move(member, none) }
  while run.room[lane] < run.pool[at].reads {
    member = members.swap_remove(rng.below(members.size))
    if run.division[member] is none { continue }
    run.move(member, none)
    displaced.push(member)
  }

  displaced.sorted_by(member => run.pool[member].reads)
}

// Gives a lane each of these samples that's returned and fits, and lists them.
fn fill(edit run: Arrangement, lane: Size, smallest_first: [Size]) -> List<Size> {
  var added = List<Size>()
  run.effort += 4
  for at in smallest_first {
    if run.pool[at].reads > run.room[lane] { break }
    run.effort += 1
    if run.blockers[lane][at] == 0 and run.division[at] is none {
      run.move(at, lane)
      added.push(at)
    }
  }

  added
}
