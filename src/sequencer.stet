// The institute's machine, and the settings that a scientist can agree on for it.

pub const max_tag_length = 32
pub const max_lanes = 64
pub const max_reads = 1_000_000_000_000_000

pub type TagLength = Int where 1 <= it <= max_tag_length
pub type LaneCount = Int where 1 <= it <= max_lanes

// An amount of data, as a number of reads.
pub type Reads = Int where 1 <= it <= max_reads

// Whether a tag is read as its kit prints it, or from the other strand.
pub type Direction = forward | reverse

pub data Sequencer {
  lanes: LaneCount,
  lane_capacity: Reads,
  max_tag_length: TagLength,
  tag2_direction: Direction,
}

// How many letters of a tag are read, and how many of them may be misread. If half of them
// could be, no two tags could be told apart.
pub data TagSettings { length: TagLength, mismatches: Size } where 2 * mismatches < length

// `tag2` is none if the second tag isn't read.
pub data Settings { tag: TagSettings, tag2: TagSettings? = none }

// What a scientist asks for, which may be more than the machine can do.
pub data Proposal { tag_length: Int, mismatches: Int } where tag_length >= 1 and mismatches >= 0

spec fn Proposal.gap_to(self, settings: Settings) -> Int {
  (@tag_length - settings.tag.length).abs() + (@mismatches - settings.tag.mismatches).abs()
}

pub type Answer = agreed(Settings) | counteroffer(Settings)

// Agrees to a proposal, or else offers the nearest settings that it would agree to.
pub fn Sequencer.negotiate(self, proposal: Proposal) -> Answer {
  claim (result is :agreed(_)) == (2 * proposal.mismatches < proposal.tag_length <= @max_tag_length)
  claim match result {
    :agreed(settings) =>
      settings.tag.length == proposal.tag_length and settings.tag.mismatches == proposal.mismatches
    :counteroffer(settings) => settings.tag.length <= @max_tag_length
  }

  // No settings that the machine accepts are nearer than the counteroffer. Where there's a tie, it
  // doesn't offer more letters or more mismatches than were asked for.
  claim if result is :counteroffer(offer) {
    offer.tag.length <= proposal.tag_length
      and offer.tag.mismatches <= proposal.mismatches
      and every other: Settings {
        if other.tag.length <= @max_tag_length { proposal.gap_to(offer) <= proposal.gap_to(other) }
      }
  }

  tag_length = min(proposal.tag_length, @max_tag_length)
  mismatches = min(proposal.mismatches, (tag_length - 1) / 2)
  nearest = Settings { tag: TagSettings { length: tag_length, mismatches } }
  is_as_asked = tag_length == proposal.tag_length and mismatches == proposal.mismatches
  if is_as_asked { :agreed(nearest) } else { :counteroffer(nearest) }
}
