// What remains of the last plan, as samples are added and removed.
import ./lanes { Lane }
import ./plans { Plan }
import ./samples { Sample }
import ./sequencer { Sequencer, Settings }

pub type Remnant {
  pub readonly lanes: List<Lane>,
  pub readonly unplaced: List<Sample>,  // those that were returned, or have been added since
}

// Its lanes are still good under these settings, and it has just the pool's samples.
pub spec fn Remnant.is_for(self, pool: [Sample], settings: Settings, machine: Sequencer) -> Bool {
  plans.are_lanes_of(@lanes, settings, machine) and plans.account_for(@lanes, @unplaced, pool)
}

pub fn Remnant.new(take plan: Plan) -> Remnant {
  Remnant { lanes: plan.lanes, unplaced: plan.returned }
}

pub fn Remnant.add(edit self, sample: Sample) { @unplaced.push(sample) }

pub fn Remnant.remove(edit self, sample: Sample) {
  for at in 0..@lanes.size {
    invariant identical(self, old self)
    invariant every lane in @lanes[..at] { not lane.members.has(sample) }

    if @lanes[at].try_remove(sample) { return }
  }

  _ = @unplaced.remove(@unplaced.find(sample) else panic("a sample is in a lane or unplaced"))
}
