// Writes the replies that have many lines.
import ./clashes
import ./cuts { Cut, Lengths }
import ./plans { Plan, Reason }
import ./samples { Sample }
import ./sequencer { Settings }
import ./sheet_format
import ./submissions { Submission, max_samples }
import ./tags

// A pool can have millions of clashes. This is enough to list all those of any one sample.
const max_listed_clashes = max_samples

pub fn clash_report(submission: Submission, only: Size?) -> Text {
  claim is_clash_report(result, submission, only)
  claim result.starts_with("CLASH ") or result.starts_with("OK clashes=")

  pool = submission.pool
  findings = clashes.find(pool, submission.settings, only, max_listed_clashes)
  var report = ""
  for row, (first, second) in findings.listed {
    invariant report == clash_lines(submission, findings.listed[..row])
    invariant report.is_empty() or report.starts_with("CLASH ")

    report.add(clash_line(pool[first], pool[second], submission.settings))
  }

  report + "OK clashes={findings.total} listed={findings.listed.size}\n"
}

fn clash_line(first: Sample, second: Sample, settings: Settings) -> Text {
  claim result == line_for(first, second, settings)

  cause = clashes.cause(first, second, settings)
  letters = samples.ambiguous_read(first, second, settings)
  var distance = "{tags.distance(first.tag, second.tag, settings.tag.length)}"
  var example = tags.spell(letters.tag)
  if settings.tag2 is some(settings2) {
    distance.add("+{tags.distance(first.tag2, second.tag2, settings2.length)}")
    example.add("+{tags.spell(letters.tag2)}")
  }

  "CLASH {first.name} {second.name} cause={cause.word} distance={distance} read={example}\n"
}

// Whether `text` says just what `clashes.find` finds in this submission.
pub spec fn is_clash_report(text: [u8], submission: Submission, only: Size?) -> Bool {
  findings = clashes.find(submission.pool, submission.settings, only, max_samples)
  text
    == clash_lines(submission, findings.listed)
      + "OK clashes={findings.total} listed={findings.listed.size}\n"
}

spec fn clash_lines(submission: Submission, pairs: [(Int, Int)]) -> [u8] {
  pair = pairs.last() else return []
  first = submission.pool.get(pair.0) else return []
  second = submission.pool.get(pair.1) else return []
  clash_lines(submission, pairs[..pairs.size - 1]) + line_for(first, second, submission.settings)
}

spec fn line_for(first: Sample, second: Sample, settings: Settings) -> [u8] {
  letters = samples.ambiguous_read(first, second, settings)
  start =
    "CLASH {first.name} {second.name} cause={clashes.cause(first, second, settings).word}".bytes
      + " distance={tags.differences(first.tag, second.tag, settings.tag.length)}"
  settings2 = settings.tag2 else return start + " read=" + tags.spelling(letters.tag) + "\n"
  start
    + "+{tags.differences(first.tag2, second.tag2, settings2.length)} read="
    + tags.spelling(letters.tag)
    + "+"
    + tags.spelling(letters.tag2)
    + "\n"
}

pub type SheetStatus = draft | final

// The sample sheet, as CSV in three sections. None of its values can need quoting.
pub fn sheet(plan: Plan, status: SheetStatus, cut: Cut = :agreed) -> Text {
  claim result == sheet_format.sheet_of(plan, status.name, cut)

  var text = sheet_top(plan, status)
  var placed = 0
  spec above_data = text
  for at, lane in plan.lanes {
    invariant text == above_data + sheet_format.data_rows(plan, cut, at)
    invariant placed == plan.lanes[..at].sum(each => each.members.size)

    lengths = cuts.lengths_in(lane, cut)
    spec above_lane = text
    spec placed_before = placed
    for row, member in lane.members {
      invariant text == above_lane + sheet_format.lane_rows(at + 1, lane.members[..row], lane, cut)
      invariant placed == placed_before + row

      text.add(data_row(at + 1, member, plan.settings, lengths))
      placed += 1
    }
  }

  text.add("[Returned]\nReason,Sample_ID,Clashes_With\n")
  spec above_returned = text
  for row, sample in plan.returned {
    invariant text == above_returned + sheet_format.returned_rows(plan, row)

    text.add(returned_row(sample, plan.reason_for(sample)))
  }

  totals = "lanes={plan.lanes_used()} placed={placed} returned={plan.returned.size}"
  text + "OK {status.name} {totals}\n"
}

// All that comes before the first sample's row.
fn sheet_top(plan: Plan, status: SheetStatus) -> Text {
  Settings { tag, tag2 } = plan.settings
  start = "[Header]\nStatus,{status.name}\nTagLength,{tag.length}\nMismatches,{tag.mismatches}\n"
  settings2 = tag2 else return start + "[Data]\nLane,Sample_ID,Index,Reads\n"
  start
    + "Tag2Length,{settings2.length}\nMismatches2,{settings2.mismatches}\n"
    + "Tag2Direction,{plan.machine.tag2_direction.name}\n"
    + "[Data]\nLane,Sample_ID,Index,Index2,Reads\n"
}

fn data_row(number: Int, sample: Sample, settings: Settings, lengths: Lengths) -> Text {
  spec shown = sample.tag.first_items(lengths.index)
  spec shown2 = sample.tag2.first_items(lengths.index2)
  claim result == sheet_format.data_row(number, sample, shown, shown2, settings)

  index = tags.spell(sample.tag.first_items(lengths.index))
  if settings.tag2 is none { return "{number},{sample.name},{index},{sample.reads}\n" }
  index2 = tags.spell(sample.tag2.first_items(lengths.index2))
  "{number},{sample.name},{index},{index2},{sample.reads}\n"
}

// The reason comes first, so that a sample named OK can't look like the end of the reply.
fn returned_row(sample: Sample, reason: Reason) -> Text {
  match reason {
    :too_large => "too-large,{sample.name},\n"
    :no_room => "no-room,{sample.name},\n"
    :tag_clash(other) => "tag-clash,{sample.name},{other}\n"
  }
}
