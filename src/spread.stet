// Proposes a division that fills the lanes evenly.
import ./divisions { Division }
import ./lanes { Lane }
import ./samples { Sample }
import ./sequencer { Sequencer, Settings }

// Takes the `count` smallest samples. From the largest of them down, it gives each the emptiest
// lane that can take it.
pub fn evenly(pool: [Sample], count: Size, settings: Settings, machine: Sequencer) -> Division {
  smallest_first = List.filled_by(pool.size, at => at).sorted_by(at => pool[at].reads)
  var lanes = List.filled(machine.lanes, Lane(settings, machine.lane_capacity))
  var emptiest_first = List.filled_by(machine.lanes, lane => lane)
  var division: Division = List.filled(pool.size, none)
  for at in smallest_first[..count].sorted_by(at => -pool[at].reads) {
    emptiest_first.sort_by(lane => lanes[lane].reads)
    for lane in emptiest_first {
      if lanes[lane].try_add(pool[at]) {
        division[at] = lane
        break
      }
    }
  }

  division
}
