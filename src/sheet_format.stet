// What a plan's sample sheet has to say, byte for byte. Only claims use this.
import ./cuts { Cut }
import ./lanes { Lane }
import ./plans { Plan }
import ./samples { Read, Sample }
import ./sequencer { Settings }
import ./tags { Base }

pub spec fn sheet_of(plan: Plan, status: Str, cut: Cut) -> [u8] {
  claim "[Header]\nStatus,{status}".bytes.is_prefix_of(result)

  header(plan, status)
    + tag2_header(plan)
    + columns(plan.settings)
    + data_rows(plan, cut, plan.lanes.size)
    + "[Returned]\nReason,Sample_ID,Clashes_With\n"
    + returned_rows(plan, plan.returned.size)
    + last_line(plan, status)
}

spec fn header(plan: Plan, status: Str) -> [u8] {
  "[Header]\nStatus,{status}\n"
    + "TagLength,{plan.settings.tag.length}\nMismatches,{plan.settings.tag.mismatches}\n"
}

spec fn tag2_header(plan: Plan) -> [u8] {
  settings2 = plan.settings.tag2 else return []
  "Tag2Length,{settings2.length}\nMismatches2,{settings2.mismatches}\n"
    + "Tag2Direction,{plan.machine.tag2_direction.name}\n"
}

spec fn columns(settings: Settings) -> [u8] {
  match settings.tag2 {
    none => "[Data]\nLane,Sample_ID,Index,Reads\n"
    some(_) => "[Data]\nLane,Sample_ID,Index,Index2,Reads\n"
  }
}

// A row for each member of the first `count` lanes.
pub spec fn data_rows(plan: Plan, cut: Cut, count: Int) -> [u8] {
  lane = plan.lanes.get(count - 1) else return []
  data_rows(plan, cut, count - 1) + lane_rows(count, lane.members, lane, cut)
}

pub spec fn lane_rows(number: Int, members: [Sample], lane: Lane, cut: Cut) -> [u8] {
  members.flat_map(member => {
    data_row(
      number,
      member,
      index_in(lane, member, cut),
      index2_in(lane, member, cut),
      lane.settings,
    )
  })
}

pub spec fn data_row(
  number: Int,
  sample: Sample,
  index: [Base],
  index2: [Base],
  settings: Settings,
) -> [u8] {
  start = "{number},{sample.name},".bytes + tags.spelling(index)
  if settings.tag2 is none { return start + ",{sample.reads}\n" }
  start + "," + tags.spelling(index2) + ",{sample.reads}\n"
}

spec fn index_of(sample: Sample, settings: Settings) -> [Base] {
  sample.tag[..min(sample.tag.size, settings.tag.length)]
}

spec fn index2_of(sample: Sample, settings: Settings) -> [Base] {
  settings2 = settings.tag2 else return []
  sample.tag2[..min(sample.tag2.size, settings2.length)]
}

pub spec fn index_in(lane: Lane, sample: Sample, cut: Cut) -> [Base] {
  sizes = lane.members.map(member => index_of(member, lane.settings).size)
  cut_among(index_of(sample, lane.settings), sizes, cut)
}

pub spec fn index2_in(lane: Lane, sample: Sample, cut: Cut) -> [Base] {
  sizes = lane.members.map(member => index2_of(member, lane.settings).size)
  cut_among(index2_of(sample, lane.settings), sizes, cut)
}

// An even sheet has the first letters of an index, as many as the shortest in its column and lane.
spec fn cut_among(index: [Base], sizes: [Int], cut: Cut) -> [Base] {
  if cut is :even and sizes.min() is some(shortest) and 0 <= shortest < index.size {
    index[..shortest]
  } else {
    index
  }
}

// Reads are sorted by the sheet's Index and Index2 columns and not by the submitted tags, so no
// read may fit two of a lane's rows either.
pub proof fn no_read_fits_two_rows(plan: Plan, lane: Lane, i: Int, j: Int, letters: Read) {
  require plan.lanes.has(lane) and 0 <= i < j < lane.members.size

  spec settings = plan.settings
  spec first = lane.members[i]
  spec second = lane.members[j]
  claim not (letters.fits(index_of(first, settings), index2_of(first, settings), settings)
    and letters.fits(index_of(second, settings), index2_of(second, settings), settings))

  if tags.are_apart(first.tag, second.tag, settings.tag) {
    tags.no_read_is_ambiguous(index_of(first, settings), index_of(second, settings), settings.tag)
  } else if settings.tag2 is some(settings2) {
    tags.no_read_is_ambiguous(index2_of(first, settings), index2_of(second, settings), settings2)
  }
}

// A row for each of the first `count` samples that are returned.
pub spec fn returned_rows(plan: Plan, count: Int) -> [u8] {
  sample = plan.returned.get(count - 1) else return []
  returned_rows(plan, count - 1) + match plan.reason_for(sample) {
    :too_large => "too-large,{sample.name},\n"
    :no_room => "no-room,{sample.name},\n"
    :tag_clash(other) => "tag-clash,{sample.name},{other}\n"
  }
}

spec fn last_line(plan: Plan, status: Str) -> [u8] {
  used = plan.lanes.count(lane => lane.members.size > 0)
  placed = plan.lanes.sum(lane => lane.members.size)
  "OK {status} lanes={used} placed={placed} returned={plan.returned.size}\n"
}
