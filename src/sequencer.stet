// The institute's machine, and the settings that a scientist can agree on for it.

pub const max_tag_length = 32
pub const max_lanes = 64
pub const max_reads = 1_000_000_000_000_000

pub type TagLength = Int where 1 <= it <= max_tag_length
pub type LaneCount = Int where 1 <= it <= max_lanes

// An amount of data, as a number of reads.
pub type Reads = Int where 1 <= it <= max_reads

// Whether a tag is read as its kit prints it, or from the other strand.
pub type Direction = forward | reverse

pub data Sequencer {
  lanes: LaneCount,
  lane_capacity: Reads,
  max_tag_length: TagLength,
  tag2_direction: Direction,
}

// How many letters of a tag are read, and how many of them may be misread. If half of them
// could be, no two tags could be told apart.
pub data TagSettings { length: TagLength, mismatches: Size } where 2 * mismatches < length

// `tag2` is none if the second tag isn't read.
pub data Settings { tag: TagSettings, tag2: TagSettings? = none }

// The settings, as they're given in an agreement or a counteroffer.
pub fn Settings.terms(self) -> Text {
  first = "tag-length={@tag.length} mismatches={@tag.mismatches}"
  tag2 = @tag2 else return first
  "{first} tag2-length={tag2.length} mismatches2={tag2.mismatches}"
}

// What a scientist asks for, which may be more than the machine can do.
pub data TagProposal { length: Int, mismatches: Int } where length >= 1 and mismatches >= 0
pub data Proposal { tag: TagProposal, tag2: TagProposal? = none }

pub type Answer = agreed(Settings) | counteroffer(Settings)

// Agrees to a proposal, or else offers the nearest settings that it would agree to.
pub fn Sequencer.negotiate(self, proposal: Proposal) -> Answer {
  claim (result is :agreed(_)) == @accepts(proposal)
  claim match result {
    :agreed(settings) => proposal.asks_for(settings)
    :counteroffer(settings) => @can_read(settings)
  }

  // A counteroffer is for the tags that were asked about, and is the nearest for each by itself.
  claim if result is :counteroffer(offer) {
    @is_nearest(offer.tag, proposal.tag) and match proposal.tag2 {
      some(asked) => offer.tag2 is some(offered) and @is_nearest(offered, asked)
      none => offer.tag2 is none
    }
  }

  nearest = Settings {
    tag: @nearest_to(proposal.tag),
    tag2: proposal.tag2.map(asked => @nearest_to(asked)),
  }

  is_as_asked = @can_meet(proposal.tag) and (proposal.tag2 is not some(asked) or @can_meet(asked))
  if is_as_asked { :agreed(nearest) } else { :counteroffer(nearest) }
}

fn Sequencer.nearest_to(self, asked: TagProposal) -> TagSettings {
  length = min(asked.length, @max_tag_length)
  TagSettings { length, mismatches: min(asked.mismatches, (length - 1) / 2) }
}

fn Sequencer.can_meet(self, asked: TagProposal) -> Bool {
  nearest = @nearest_to(asked)
  nearest.length == asked.length and nearest.mismatches == asked.mismatches
}

// ## Terms for the claims on negotiating

pub spec fn Sequencer.accepts(self, proposal: Proposal) -> Bool {
  2 * proposal.tag.mismatches < proposal.tag.length <= @max_tag_length
    and (proposal.tag2 is not some(tag2) or 2 * tag2.mismatches < tag2.length <= @max_tag_length)
}

pub spec fn Sequencer.can_read(self, settings: Settings) -> Bool {
  settings.tag.length <= @max_tag_length
    and (settings.tag2 is not some(tag2) or tag2.length <= @max_tag_length)
}

pub spec fn Proposal.asks_for(self, settings: Settings) -> Bool {
  @tag.asks_for(settings.tag) and match @tag2 {
    some(asked) => settings.tag2 is some(settings2) and asked.asks_for(settings2)
    none => settings.tag2 is none
  }
}

spec fn TagProposal.asks_for(self, settings: TagSettings) -> Bool {
  @length == settings.length and @mismatches == settings.mismatches
}

// No settings that the machine accepts are nearer than the offer. Where there's a tie, it doesn't
// have more letters or more mismatches than were asked for.
spec fn Sequencer.is_nearest(self, offer: TagSettings, asked: TagProposal) -> Bool {
  offer.length <= asked.length
    and offer.mismatches <= asked.mismatches
    and every other: TagSettings {
      if other.length <= @max_tag_length { asked.gap_to(offer) <= asked.gap_to(other) }
    }
}

spec fn TagProposal.gap_to(self, settings: TagSettings) -> Int {
  (@length - settings.length).abs() + (@mismatches - settings.mismatches).abs()
}
