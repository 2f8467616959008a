// A division that's being worked on, in which a lane may be over capacity for a while. A sample is
// known by its position in the pool.
import bitset { BitSet }
import ./divisions { Division }
import ./efforts
import ./samples { Sample }
import ./sequencer { Sequencer }

// `Search` has the same counts, and says why it doesn't use these. Filling a lane looks through all
// the samples for that one lane, so here the blockers have a row for each lane.
pub type Arrangement {
  pub readonly pool: [Sample],
  pub readonly clashes: [BitSet],
  pub readonly machine: Sequencer,
  pub readonly division: Division,
  pub readonly placed: Int = 0,

  // For each lane: its samples, the reads that it has left, and how many of its members each sample
  // of the pool clashes with.
  pub readonly members: List<BitSet>,
  pub readonly room: List<Int>,
  pub readonly blockers_by_lane: List<List<i16>>,

  // The work done so far. efforts.stet says how it's counted, and why plans depend on it.
  pub effort: Int = 0,
}

// Every sample begins as returned.
pub fn Arrangement.new(pool: [Sample], clashes: [BitSet], machine: Sequencer) -> Arrangement {
  Arrangement {
    pool,
    clashes,
    machine,
    division: List.filled(pool.size, none),
    members: List.filled(machine.lanes, BitSet()),
    room: List.filled(machine.lanes, Int(machine.lane_capacity)),
    blockers_by_lane: List.filled(machine.lanes, List.filled(pool.size, i16(0))),
  }
}

// Puts a sample in a lane, or with none, leaves it out of them all.
pub fn Arrangement.move(edit self, at: Size, to: Size?) {
  if @division[at] is some(lane) {
    @members[lane].remove(at)
    @count_member(at, lane, -1)
  }

  @division[at] = to
  if to is some(lane) {
    @members[lane].add(at)
    @count_member(at, lane, 1)
  }
}

pub fn Arrangement.fits(self, at: Size, lane: Size) -> Bool {
  @blockers_by_lane[lane][at] == 0 and @pool[at].reads <= @room[lane]
}

// Updates a lane's counts as a sample joins it, with a `change` of 1, or leaves it, with -1.
fn Arrangement.count_member(edit self, at: Size, lane: Size, change: i16) {
  @placed += change
  @room[lane] -= change * @pool[at].reads
  edit counts = @blockers_by_lane[lane]
  for other in @clashes[at].iter() { counts[other] += change }
  @effort += @clashes[at].count() + efforts.per_set(@pool.size)
}
