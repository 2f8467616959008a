// What the planner's stages have in common: what they propose, and how it's judged.
import ./samples { Sample }
import ./sequencer { Sequencer }

// Returning fewer samples matters more than using fewer lanes.
pub data Cost { returned: Size, lanes: Size }

pub Cost is Ordered

// Each sample's lane, by its position in the pool, or none to return it.
pub type Division = List<Size?>

// The most samples that any plan could place, going only by the reads of the whole run.
pub fn most_that_fit(pool: [Sample], machine: Sequencer) -> Size {
  var room = machine.lanes * machine.lane_capacity
  for count, reads in pool.map(sample => sample.reads).sorted() {
    if reads > min(room, machine.lane_capacity) { return count }
    room -= reads
  }

  pool.size
}
