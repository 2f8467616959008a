// Builds the machines, settings and samples that the tests use.
import random
import /test/support/kit
import ./plans { Plan }
import ./samples { Sample }
import ./sequencer { LaneCount, Reads, Sequencer, Settings, TagLength, TagSettings }
import ./tags { Tag }

pub fn machine_with(lanes: LaneCount, lane_capacity: Reads) -> Sequencer {
  Sequencer { lanes, lane_capacity, max_tag_length: 32, tag2_direction: :forward }
}

pub fn one_tag(length: TagLength, mismatches: Size) -> Settings {
  Settings { tag: TagSettings { length, mismatches } }
}

pub fn two_tags(
  length: TagLength,
  mismatches: Size,
  length2: TagLength,
  mismatches2: Size,
) -> Settings {
  Settings {
    tag: TagSettings { length, mismatches },
    tag2: TagSettings { length: length2, mismatches: mismatches2 },
  }
}

pub fn tag_of(word: Str) -> Tag { tags.parse(word) else panic("not a tag") }

// `tag_word` is written as in an ADD line, such as "ACGT" or "ACGT+TTGA".
pub fn sample_of(name: Str, tag_word: Str, reads: Int) -> Sample {
  (tag, tag2) = tag_word.cut('+')
  Sample { name, tag: tag_of(tag), tag2: if tag2 is some(word) { tag_of(word) } else { [] }, reads }
}

// Makes a pool from lines such as "liver ACGT 10" and "lung ACGT+TTGA 10".
pub fn pool_of(lines: [Str]) -> List<Sample> {
  lines.map(line => {
    [name, tag_word, reads] = line.words().list() else panic("not three words")
    sample_of(name, tag_word, reads.to_int() else panic("not a number"))
  })
}

// Draws samples with one tag each. planner.tests has recorded the plans of some of these pools, so
// the draws and their order have to stay as they are.
pub fn draw_pool(
  edit rng: random.Rng,
  size: Size,
  tag_lengths: [Size],
  max_reads: Int,
  letters: Int = 4,
) -> List<Sample> {
  List.filled_by(size, i => {
    length = tag_lengths[if tag_lengths.size > 1 { rng.below(tag_lengths.size) } else { 0 }]
    tag = kit.draw_tag(edit rng, length, letters)
    sample_of("s{i}", tag, 1 + rng.below(max_reads))
  })
}

// Each lane's names, as in "a b|c".
pub fn layout(plan: Plan) -> Text {
  plan.lanes.map(lane => lane.members.map(member => member.name).join(" ")).join("|")
}
