// What a plan's sample sheet has to say, byte for byte. Only claims use this.
import ./cuts { Cut }
import ./lanes { Lane }
import ./plans { Plan }
import ./samples { Read, Sample }
import ./sequencer { Settings }
import ./tags { Base }

pub spec fn sheet_of(plan: Plan, status: Str, cut: Cut) -> [u8] {
  claim "[Header]\nStatus,{status}".bytes.is_prefix_of(result)

  header(plan, status)
    + tag2_header(plan)
    + columns(plan.settings)
    + data_rows(plan, cut, plan.lanes.size)
    + "[Returned]\nReason,Sample_ID,Clashes_With\n"
    + returned_rows(plan, plan.returned.size)
    + last_line(plan, status)
}

spec fn header(plan: Plan, status: Str) -> [u8] {
  "[Header]\nStatus,{status}\n"
    + "TagLength,{plan.settings.tag.length}\nMismatches,{plan.settings.tag.mismatches}\n"
}

spec fn tag2_header(plan: Plan) -> [u8] {
  settings2 = plan.settings.tag2 else return []
  "Tag2Length,{settings2.length}\nMismatches2,{settings2.mismatches}\n"
    + "Tag2Direction,{plan.machine.tag2_direction.name}\n"
}

spec fn columns(settings: Settings) -> [u8] {
  match settings.tag2 {
    none => "[Data]\nLane,Sample_ID,Index,Reads\n"
    some(_) => "[Data]\nLane,Sample_ID,Index,Index2,Reads\n"
  }
}

// A row for each member of the first `count` lanes.
pub spec fn data_rows(plan: Plan, cut: Cut, count: Int) -> [u8] {
  lane = plan.lanes.get(count - 1) else return []
  data_rows(plan, cut, count - 1) + lane_rows(count, lane.members, lane, cut)
}

pub spec fn lane_rows(number: Int, members: [Sample], lane: Lane, cut: Cut) -> [u8] {
  members.flat_map(member => {
    data_row(
      number,
      member,
      index_in(lane, member, cut),
      index2_in(lane, member, cut),
      lane.settings,
    )
  })
}

pub spec fn data_row(
  number: Int,
  sample: Sample,
  index: [Base],
  index2: [Base],
  settings: Settings,
) -> [u8] {
  start = "{number},{sample.name},".bytes + tags.spelling(index)
  if settings.tag2 is none { return start + ",{sample.reads}\n" }
  start + "," + tags.spelling(index2) + ",{sample.reads}\n"
}

spec fn index_of(sample: Sample, settings: Settings) -> [Base] {
  sample.tag[..min(sample.tag.size, settings.tag.length)]
}

spec fn index2_of(sample: Sample, settings: Settings) -> [Base] {
  settings2 = settings.tag2 else return []
  sample.tag2[..min(sample.tag2.size, settings2.length)]
}

pub spec fn index_in(lane: Lane, sample: Sample, cut: Cut) -> [Base] {
  sizes = lane.members.map(member => index_of(member, lane.settings).size)
  cut_among(index_of(sample, lane.settings), sizes, cut)
}

pub spec fn index2_in(lane: Lane, sample: Sample, cut: Cut) -> [Base] {
  sizes = lane.members.map(member => index2_of(member, lane.settings).size)
  cut_among(index2_of(sample, lane.settings), sizes, cut)
}

// An even sheet has the first letters of an index, as many as the shortest in its column and lane.
spec fn cut_among(index: [Base], sizes: [Int], cut: Cut) -> [Base] {
  match cut {
    :agreed => index
    :even => index[..min(index.size, max(least(sizes), 0))]
  }
}

spec fn least(sizes: [Int]) -> Int {
  claim every size in sizes { result <= size }
  claim sizes.size == 0 or sizes.has(result)

  last = sizes.last() else return 0
  if sizes.size == 1 { last } else { min(least(sizes[..sizes.size - 1]), last) }
}

// Each of a lane's even indexes is the start of the approved one, and they all have one length. One
// in each column is whole, so no more is cut than has to be.
pub proof fn even_indexes_are_cut_to_the_shortest(lane: Lane, sample: Sample) {
  require lane.members.has(sample)

  spec index = index_in(lane, sample, :even)
  spec index2 = index2_in(lane, sample, :even)
  claim index.is_prefix_of(index_in(lane, sample, :agreed))
  claim index2.is_prefix_of(index2_in(lane, sample, :agreed))
  claim every other in lane.members { index_in(lane, other, :even).size == index.size }
  claim every other in lane.members { index2_in(lane, other, :even).size == index2.size }
  claim any other in lane.members { index_in(lane, other, :agreed).size == index.size }
  claim any other in lane.members { index2_in(lane, other, :agreed).size == index2.size }
}

// Reads are sorted by the sheet's Index and Index2 columns and not by the submitted tags, so no
// read may fit two of a lane's rows either.
pub spec fn keeps_rows_apart(plan: Plan, cut: Cut) -> Bool {
  every lane in plan.lanes { has_rows_apart(lane, cut) }
}

pub spec fn has_rows_apart(lane: Lane, cut: Cut) -> Bool {
  every j in 0..lane.members.size {
    every i in 0..j { rows_are_apart(lane, lane.members[i], lane.members[j], cut) }
  }
}

pub spec fn rows_are_apart(lane: Lane, first: Sample, second: Sample, cut: Cut) -> Bool {
  tags.are_apart(index_in(lane, first, cut), index_in(lane, second, cut), lane.settings.tag)
    or (lane.settings.tag2 is some(settings2)
      and tags.are_apart(index2_in(lane, first, cut), index2_in(lane, second, cut), settings2))
}

pub proof fn no_read_fits_two_rows(
  plan: Plan,
  cut: Cut,
  lane: Lane,
  i: Int,
  j: Int,
  letters: Read,
) {
  require cut is :agreed or keeps_rows_apart(plan, cut)
  require plan.lanes.has(lane) and 0 <= i < j < lane.members.size

  spec settings = plan.settings
  spec first = lane.members[i]
  spec second = lane.members[j]
  claim not (letters.fits(index_in(lane, first, cut), index2_in(lane, first, cut), settings)
    and letters.fits(index_in(lane, second, cut), index2_in(lane, second, cut), settings))

  prove rows_are_apart(lane, first, second, cut)
  if tags.are_apart(index_in(lane, first, cut), index_in(lane, second, cut), settings.tag) {
    tags.no_read_is_ambiguous(index_in(lane, first, cut), index_in(lane, second, cut), settings.tag)
  } else if settings.tag2 is some(settings2) {
    tags.no_read_is_ambiguous(index2_in(lane, first, cut), index2_in(lane, second, cut), settings2)
  }
}

// So a cut is only refused if some read really would fit two of its rows.
pub proof fn a_read_fits_rows_that_are_not_apart(lane: Lane, first: Sample, second: Sample) {
  require lane.members.has(first) and not rows_are_apart(lane, first, second, :even)

  spec first_row = Sample {
    ..first,
    tag: index_in(lane, first, :even),
    tag2: index2_in(lane, first, :even),
  }

  spec second_row = Sample {
    ..second,
    tag: index_in(lane, second, :even),
    tag2: index2_in(lane, second, :even),
  }

  claim samples.ambiguous_read(first_row, second_row, lane.settings)
    .fits_both(first_row, second_row, lane.settings)
}

// A row for each of the first `count` samples that are returned.
pub spec fn returned_rows(plan: Plan, count: Int) -> [u8] {
  sample = plan.returned.get(count - 1) else return []
  returned_rows(plan, count - 1) + match plan.reason_for(sample) {
    :too_large => "too-large,{sample.name},\n"
    :no_room => "no-room,{sample.name},\n"
    :tag_clash(other) => "tag-clash,{sample.name},{other}\n"
  }
}

spec fn last_line(plan: Plan, status: Str) -> [u8] {
  used = plan.lanes.count(lane => lane.members.size > 0)
  placed = plan.lanes.sum(lane => lane.members.size)
  "OK {status} lanes={used} placed={placed} returned={plan.returned.size}\n"
}
