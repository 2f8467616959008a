// Proposes a division by a branch-and-bound search, which decides the hardest sample first.
import bitset { BitSet }
import ./divisions { Cost, Division }
import ./efforts
import ./samples { Sample }
import ./sequencer { Sequencer }

// This keeps a division much as an `Arrangement` does, but is laid out for its own inner loops.
// They look through all the lanes for one sample, so the blockers have a row for each sample, and
// only the waiting samples' rows are kept up to date. With an `Arrangement` in its place, reviews
// for 64 lanes took about twice as long.
type Search {
  pool: [Sample],
  clashes: [BitSet],
  machine: Sequencer,
  division: Division,
  room: List<Int>,                      // the reads that each lane has left
  blockers_by_sample: List<List<Int>>,  // how many of each lane's members a sample clashes with
  clash_counts: List<Size>,             // how many in the pool each sample clashes with
  waiting: List<Size>,                  // the samples that aren't decided yet
  effort_left: Int,
  cost_to_beat: Cost,
  best: Division? = none,
}

// Returns the best division that it finds, if that costs less than `cost_to_beat`.
pub fn improve(
  pool: [Sample],
  clashes: [BitSet],
  machine: Sequencer,
  cost_to_beat: Cost,
) -> Division? {
  var search = Search {
    pool,
    clashes,
    machine,
    division: List.filled(pool.size, none),
    room: List.filled(machine.lanes, Int(machine.lane_capacity)),
    blockers_by_sample: List.filled(pool.size, List.filled(machine.lanes, 0)),
    clash_counts: clashes.map(others => others.count()),
    waiting: List.filled_by(pool.size, at => at),
    effort_left: efforts.for_search(pool.size),
    cost_to_beat,
  }

  search.explore(Cost { returned: 0, lanes: 0 })
  search.best
}

// Tries the ways to decide the waiting samples, given what the decided ones cost.
// allow(may-not-terminate): each level takes one sample out of `waiting`.
fn Search.explore(edit self, cost: Cost) {
  if not @is_worth_trying(cost) { return }
  next = @waiting.find_min_by(at => @ease_of_placing(at, cost.lanes)) else {
    @cost_to_beat = cost
    @best = @division
    return
  }

  @effort_left -= @waiting.size
  at = @waiting.swap_remove(next)

  // Empty lanes are all alike, so only the first of them is tried.
  for lane in 0..min(cost.lanes + 1, @machine.lanes) {
    cost_if_placed = Cost { ..cost, lanes: max(cost.lanes, lane + 1) }
    if not @fits(at, lane) or not @is_worth_trying(cost_if_placed) { continue }
    @division[at] = lane
    @count_member(at, lane, 1)
    @explore(cost_if_placed)
    @count_member(at, lane, -1)
  }

  @division[at] = none
  @explore(Cost { ..cost, returned: cost.returned + 1 })
  @waiting.push(at)
}

fn Search.is_worth_trying(self, cost: Cost) -> Bool { cost < @cost_to_beat and @effort_left > 0 }

// The hardest sample goes first: the one with the fewest lanes left, and then the most clashes, the
// most reads and the earliest place in the pool.
fn Search.ease_of_placing(self, at: Size, lanes_used: Size) -> (Int, Int, Int, Int) {
  var choices = 0
  for lane in 0..lanes_used { choices += Int(@fits(at, lane)) }
  (choices, -@clash_counts[at], -@pool[at].reads, at)
}

fn Search.fits(self, at: Size, lane: Size) -> Bool {
  @blockers_by_sample[at][lane] == 0 and @pool[at].reads <= @room[lane]
}

// Updates a lane's counts as a sample joins it, with a `change` of 1, or leaves it, with -1.
fn Search.count_member(edit self, at: Size, lane: Size, change: Int) {
  @room[lane] -= change * @pool[at].reads
  for other in @waiting {
    if @clashes[at].has(other) { @blockers_by_sample[other][lane] += change }
  }
}
