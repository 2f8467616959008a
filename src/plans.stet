// A division of samples among lanes.
import ./lanes { Lane }
import ./samples { Name, Sample }
import ./sequencer { Sequencer, Settings }

pub type Plan {
  pub readonly machine: Sequencer,
  pub readonly settings: Settings,
  pub readonly lanes: List<Lane>,
  pub readonly returned: List<Sample> = [],
}
  claim are_lanes_of(@lanes, @settings, @machine)
  // A sample is returned only if no lane could take it.
  claim every sample in @returned {
    every lane in @lanes { not lane.can_take(sample) }
  }

pub type Reason = too_large | no_room | tag_clash(Name)

pub spec fn Plan.appearances(self, sample: Sample) -> Int {
  count_in(@lanes, sample) + @returned.count_of(sample)
}

pub spec fn Plan.sample_count(self) -> Int { count_placed(@lanes) + @returned.size }

pub spec fn Plan.accounts_for(self, pool: [Sample]) -> Bool { account_for(@lanes, @returned, pool) }

// Each sample of the pool is in one lane or is unplaced, and there are no others.
pub spec fn account_for(lanes: [Lane], unplaced: [Sample], pool: [Sample]) -> Bool {
  count_placed(lanes) + unplaced.size == pool.size and every sample: Sample {
    count_in(lanes, sample) + unplaced.count_of(sample) == pool.count_of(sample)
  }
}

pub spec fn count_placed(lanes: [Lane]) -> Int { lanes.sum(lane => lane.members.size) }

pub spec fn count_in(lanes: [Lane], sample: Sample) -> Int {
  lanes.sum(lane => lane.members.count_of(sample))
}

pub spec fn are_lanes_of(lanes: [Lane], settings: Settings, machine: Sequencer) -> Bool {
  lanes.size == machine.lanes and every lane in lanes {
    lane.settings == settings and lane.capacity == machine.lane_capacity
  }
}

// It places more samples than these lanes have, or as many on no more lanes than they occupy.
pub spec fn Plan.does_as_well_as(self, lanes: [Lane]) -> Bool {
  count_placed(@lanes) > count_placed(lanes)
    or (count_placed(@lanes) == count_placed(lanes)
      and @lanes.count(lane => lane.members.size > 0) <= lanes.count(lane => lane.members.size > 0))
}

pub spec fn can_share_a_lane(pool: [Sample], settings: Settings, machine: Sequencer) -> Bool {
  pool.sum(sample => sample.reads) <= machine.lane_capacity and every j in 0..pool.size {
    every i in 0..j { samples.are_apart(pool[i], pool[j], settings) }
  }
}

// Puts each sample, in order, in the first lane that can take it.
pub fn first_fit(pool: [Sample], settings: Settings, machine: Sequencer) -> Plan {
  claim result.settings == settings and result.machine == machine
  claim result.accounts_for(pool)
  claim if can_share_a_lane(pool, settings, machine) { result.lanes[0].members == pool }

  empty_lanes = List.filled(machine.lanes, Lane(settings, machine.lane_capacity))
  fill_up(empty_lanes, pool, settings, machine)
}

// Keeps the samples that these lanes have, and puts each of the others in the first lane that can
// take it.
pub fn fill_up(lanes: [Lane], others: [Sample], settings: Settings, machine: Sequencer) -> Plan {
  proved require are_lanes_of(lanes, settings, machine)
  claim result.settings == settings and result.machine == machine
  claim result.sample_count() == count_placed(lanes) + others.size
  claim every sample: Sample {
    result.appearances(sample) == count_in(lanes, sample) + others.count_of(sample)
  }

  claim result.does_as_well_as(lanes)
  spec is_fresh = every lane in lanes { lane.members.is_empty() }
  claim if is_fresh and can_share_a_lane(others, settings, machine) {
    result.lanes[0].members == others
  }

  // A sheet's lanes are numbered with no gaps.
  var plan = Plan { machine, settings, lanes: lanes.sorted_by(lane => lane.members.is_empty()) }
  for at, sample in others {
    invariant every other: Sample {
      plan.appearances(other) == count_in(lanes, other) + others[..at].count_of(other)
    }

    invariant if is_fresh and can_share_a_lane(others[..at], settings, machine) {
      plan.lanes[0].members == others[..at]
    }

    plan.place(sample)
  }

  plan
}

fn Plan.place(edit self, sample: Sample) {
  claim count_placed(@lanes) > count_placed(old @lanes) or identical(@lanes, old @lanes)
  claim @sample_count() == (old self).sample_count() + 1
  claim every other: Sample {
    @appearances(other) == (old self).appearances(other) + Int(identical(other, sample))
  }

  for at in 0..@lanes.size {
    if @lanes[at].try_add(sample) { return }
  }

  @returned.push(sample)
}

pub fn Plan.lanes_used(self) -> Size { @lanes.count(lane => not lane.members.is_empty()) }

// Why a sample was returned. This goes by the finished plan, so that nobody is told to change a tag
// when later samples have taken the room anyway.
pub fn Plan.reason_for(self, sample: Sample) -> Reason {
  proved require @returned.has(sample)
  claim match result {
    :too_large => sample.reads > @machine.lane_capacity
    :no_room => sample.reads <= @machine.lane_capacity
      and every lane in @lanes { not lane.has_room_for(sample) }
    :tag_clash(name) => any lane in @lanes {
      lane.has_room_for(sample) and any member in lane.members {
        member.name == name and not samples.are_apart(member, sample, @settings)
      }
    }
  }

  claim never panics

  if sample.reads > @machine.lane_capacity { return :too_large }
  roomy = @lanes.first_where(lane => lane.has_room_for(sample)) else return :no_room
  at = roomy.find_clash(sample) else panic("a lane with room only refuses a clash")
  :tag_clash(roomy.members[at].name)
}
