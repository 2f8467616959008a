import ./plans { Plan }
import ./samples { Sample }
import ./sequencer { LaneCount, Reads, Sequencer, Settings, TagLength, TagSettings }
import ./tags

pub fn machine_with(lanes: LaneCount, lane_capacity: Reads) -> Sequencer {
  Sequencer { lanes, lane_capacity, max_tag_length: 32 }
}

pub fn one_tag(length: TagLength, mismatches: Size) -> Settings {
  Settings { tag: TagSettings { length, mismatches } }
}

// Makes a pool from lines such as "liver ACGT 10".
pub fn pool_of(lines: [Str]) -> List<Sample> {
  lines.map(line => {
    [name, tag, reads] = line.words().list() else panic("not three words")
    Sample {
      name,
      tag: tags.parse(tag) else panic("not a tag"),
      reads: reads.to_int() else panic("not a number"),
    }
  })
}

// Each lane's names, as in "a b|c".
pub fn layout(plan: Plan) -> Text {
  plan.lanes.map(lane => lane.members.map(member => member.name).join(" ")).join("|")
}
