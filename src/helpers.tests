import ./plans { Plan }
import ./samples { Sample }
import ./sequencer { LaneCount, Reads, Sequencer, Settings, TagLength, TagSettings }
import ./tags

pub fn machine_with(lanes: LaneCount, lane_capacity: Reads) -> Sequencer {
  Sequencer { lanes, lane_capacity, max_tag_length: 32, tag2_direction: :forward }
}

pub fn one_tag(length: TagLength, mismatches: Size) -> Settings {
  Settings { tag: TagSettings { length, mismatches } }
}

pub fn two_tags(
  length: TagLength,
  mismatches: Size,
  length2: TagLength,
  mismatches2: Size,
) -> Settings {
  Settings {
    tag: TagSettings { length, mismatches },
    tag2: TagSettings { length: length2, mismatches: mismatches2 },
  }
}

// Makes a pool from lines such as "liver ACGT 10" and "lung ACGT+TTGA 10".
pub fn pool_of(lines: [Str]) -> List<Sample> {
  lines.map(line => {
    [name, tag_word, reads] = line.words().list() else panic("not three words")
    (tag, tag2) = tag_word.cut('+')
    Sample {
      name,
      tag: tags.parse(tag) else panic("not a tag"),
      tag2: if tag2 is some(word) { tags.parse(word) else panic("not a tag") } else { [] },
      reads: reads.to_int() else panic("not a number"),
    }
  })
}

// Each lane's names, as in "a b|c".
pub fn layout(plan: Plan) -> Text {
  plan.lanes.map(lane => lane.members.map(member => member.name).join(" ")).join("|")
}
