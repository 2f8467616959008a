// What a plan's sample sheet has to say, byte for byte. Only claims use this.
import ./lanes { Lane }
import ./plans { Plan }
import ./samples { Sample }
import ./tags { Base }

pub spec fn sheet_of(plan: Plan, status: Str) -> [u8] {
  claim "[Header]\nStatus,{status}".bytes.is_prefix_of(result)

  header(plan, status)
    + "[Data]\nLane,Sample_ID,Index,Reads\n"
    + data_rows(plan, plan.lanes.size)
    + "[Returned]\nReason,Sample_ID,Clashes_With\n"
    + returned_rows(plan, plan.returned.size)
    + last_line(plan, status)
}

spec fn header(plan: Plan, status: Str) -> [u8] {
  "[Header]\nStatus,{status}\n"
    + "TagLength,{plan.settings.tag.length}\nMismatches,{plan.settings.tag.mismatches}\n"
}

// A row for each member of the first `count` lanes.
pub spec fn data_rows(plan: Plan, count: Int) -> [u8] {
  lane = plan.lanes.get(count - 1) else return []
  data_rows(plan, count - 1) + lane_rows(count, lane.members, plan.settings.tag.length)
}

pub spec fn lane_rows(number: Int, members: [Sample], tag_length: Size) -> [u8] {
  members.flat_map(member => {
    index = tags.spelling(index_of(member, tag_length))
    "{number},{member.name},".bytes + index + ",{member.reads}\n".bytes
  })
}

spec fn index_of(sample: Sample, tag_length: Size) -> [Base] {
  sample.tag[..min(sample.tag.size, tag_length)]
}

// Reads are sorted by the sheet's Index column and not by the submitted tags, so no read may fit
// two of a lane's indexes either.
pub proof fn no_read_fits_two_rows(plan: Plan, lane: Lane, i: Int, j: Int, letters: List<Base>) {
  require plan.lanes.has(lane) and 0 <= i < j < lane.members.size

  spec length = plan.settings.tag.length
  spec first = index_of(lane.members[i], length)
  spec second = index_of(lane.members[j], length)
  claim not tags.is_ambiguous(letters, first, second, plan.settings.tag)

  tags.no_read_is_ambiguous(first, second, plan.settings.tag)
}

// A row for each of the first `count` samples that are returned.
pub spec fn returned_rows(plan: Plan, count: Int) -> [u8] {
  sample = plan.returned.get(count - 1) else return []
  returned_rows(plan, count - 1) + match plan.reason_for(sample) {
    :too_large => "too-large,{sample.name},\n"
    :no_room => "no-room,{sample.name},\n"
    :tag_clash(other) => "tag-clash,{sample.name},{other}\n"
  }
}

spec fn last_line(plan: Plan, status: Str) -> [u8] {
  used = plan.lanes.count(lane => lane.members.size > 0)
  placed = plan.lanes.sum(lane => lane.members.size)
  "OK {status} lanes={used} placed={placed} returned={plan.returned.size}\n"
}
