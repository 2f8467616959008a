// One lane of a run. No code can make one that's over capacity or has two confusable samples.
import ./samples { Read, Sample, are_apart }
import ./sequencer { Reads, Settings }

pub type Lane {
  pub readonly settings: Settings,
  pub readonly capacity: Reads,
  pub readonly members: List<Sample> = [],
  pub readonly reads: Size = 0,
}
  claim @reads == @members.sum(member => member.reads) and @reads <= @capacity
  claim every j in 0..@members.size {
    every i in 0..j { are_apart(@members[i], @members[j], @settings) }
  }

// No possible read fits two samples in one lane.
pub proof fn no_read_fits_two_members(lane: Lane, i: Int, j: Int, letters: Read) {
  require 0 <= i < j < lane.members.size
  claim not letters.fits_both(lane.members[i], lane.members[j], lane.settings)

  samples.no_read_fits_both(lane.members[i], lane.members[j], lane.settings, letters)
}

pub fn Lane.new(settings: Settings, capacity: Reads) -> Lane { Lane { settings, capacity } }

pub fn Lane.has_room_for(self, sample: Sample) -> Bool {
  claim result == (@members.sum(member => member.reads) + sample.reads <= @capacity)

  @reads + sample.reads <= @capacity
}

pub spec fn Lane.can_take(self, sample: Sample) -> Bool {
  @reads + sample.reads <= @capacity
    and every member in @members { are_apart(member, sample, @settings) }
}

// Returns the position of a member that could be confused with this sample.
pub fn Lane.find_clash(self, sample: Sample) -> Size? {
  claim match result {
    some(at) => at < @members.size and not are_apart(@members[at], sample, @settings)
    none => every member in @members { are_apart(member, sample, @settings) }
  }

  @members.find_where(member => samples.clash(member, sample, @settings))
}

pub fn Lane.try_add(edit self, sample: Sample) -> Bool {
  claim result == (old self).can_take(sample)
  claim if result { @members == old @members + [sample] } else { identical(self, old self) }

  if not @has_room_for(sample) or @find_clash(sample) is not none { return false }
  @members.push(sample)
  @reads += sample.reads
  true
}

pub fn Lane.try_remove(edit self, sample: Sample) -> Bool {
  at = @members.find(sample) else return false
  _ = @members.remove(at)
  @reads -= sample.reads
  true
}

// Each lane has the members that it had, except for the one with this name.
pub spec fn lose_only(name: Str, before: [Lane], after: [Lane]) -> Bool {
  after.size == before.size and every at in 0..before.size {
    every sample: Sample {
      after[at].members.count_of(sample)
        == if sample.name == name { 0 } else { before[at].members.count_of(sample) }
    }
  }
}
