// Holds random dialogues, and judges each reply's text.
import random
import tasks
import /test/support/kit { nth_tag }
import ./helpers
import ./judge { Entry, Judge }

const capacity = 10

// Some of these differ only in case, or could be taken for another part of a reply.
const names: List<Text> = ["a", "A", "a-1", "1", "OK", "ERR", "Sample_ID", "no-room"]

fn Dialogue.say(edit self, line: Str) -> Text {
  @answer(protocol.parse(line)) catch refused { refused.reply() }
}

// A dialogue, and what its scientist knows should be true of it.
type Scientist {
  session: Dialogue,
  judge: Judge,
  draft: Text? = none,
  is_approved: Bool = false,
  heard: Text = "",
}

fn Scientist.new(
  lane_count: sequencer.LaneCount,
  tag2_direction: sequencer.Direction = :forward,
) -> Scientist {
  machine = Sequencer {
    lanes: lane_count,
    lane_capacity: capacity,
    max_tag_length: 4,
    tag2_direction,
  }

  var session = Dialogue(machine)
  _ = session.say("SETTINGS 3 0")
  Scientist {
    session,
    judge: Judge {
      lane_count,
      capacity,
      direction: tag2_direction.name,
      tag_length: 3,
      mismatches: 0,
    },
  }
}

fn Scientist.say(edit self, line: Str) -> Text {
  reply = @session.say(line)
  expect ends_properly(reply)
  @heard.add(reply)
  reply
}

fn ends_properly(reply: Str) -> Bool {
  lines = reply.lines()
  end = lines.find_where(line => line.starts_with("OK ") or line.starts_with("ERR "))
  reply.ends_with("\n") and end == lines.size - 1
}

fn Scientist.expect_change(edit self, reply: Str, expected: Str) {
  expect reply == if @is_approved { "NOTE approval-canceled\n{expected}" } else { "{expected}" }
  @draft = none
  @is_approved = false
}

fn Scientist.negotiate(edit self, tag_length: Int, mismatches: Int, tag2: (Int, Int)?) {
  (tag2_length, mismatches2) = tag2 else (0, 0)
  var line = "SETTINGS {tag_length} {mismatches}"
  var agreed = "OK agreed tag-length={tag_length} mismatches={mismatches}"
  var is_too_much = tag_length > 4 or 2 * mismatches >= tag_length
  if tag2 is not none {
    line.add(" {tag2_length} {mismatches2}")
    agreed.add(" tag2-length={tag2_length} mismatches2={mismatches2}")
    if tag2_length > 4 or 2 * mismatches2 >= tag2_length { is_too_much = true }
  }

  reply = @say(line)
  asked = Judge { ..@judge, tag_length, mismatches, tag2_length, mismatches2 }
  if is_too_much {
    expect reply.starts_with("ERR counteroffer ")
  } else if asked == @judge {
    expect reply == "{agreed}\n"
  } else {
    @judge = asked
    @expect_change(reply, "{agreed}\n")
  }
}

fn Scientist.add(edit self, entry: Entry) {
  plus = if entry.tag2.is_empty() { "" } else { "+" }
  reply = @say("ADD {entry.name} {entry.tag}{plus}{entry.tag2} {entry.reads}")
  if @judge.entries.any(other => other.name == entry.name) {
    expect reply == "ERR duplicate-name\n"
  } else {
    @judge.entries.push(entry)
    @expect_change(reply, "OK added {entry.name} samples={@judge.entries.size}\n")
  }
}

fn Scientist.remove(edit self, name: Str) {
  reply = @say("REMOVE {name}")
  if @judge.entries.any(entry => entry.name == name) {
    @judge.entries.retain(entry => entry.name != name)
    @expect_change(reply, "OK removed {name} samples={@judge.entries.size}\n")
  } else {
    expect reply == "ERR unknown-sample\n"
  }
}

fn Scientist.check(edit self, name: Str) {
  @judge.check_clashes(@say("CHECK"), none)
  reply = @say("CHECK {name}")
  if @judge.entries.any(entry => entry.name == name) {
    @judge.check_clashes(reply, name)
  } else {
    expect reply == "ERR unknown-sample\n"
  }
}

fn Scientist.review(edit self) {
  sheet = @say("REVIEW")
  @judge.check_sheet(sheet, if @is_approved { "final" } else { "draft" })
  if @draft is none { @draft = sheet }
  expect @draft == sheet.replace("final", "draft")
}

fn Scientist.approve(edit self) {
  reply = @say("APPROVE")
  @is_approved = @draft is not none
  if @is_approved { @expect_final(reply) } else { expect reply.starts_with("ERR not-reviewed ") }
}

fn Scientist.ask_for_sheet(edit self) {
  reply = @say("SHEET")
  if @is_approved { @expect_final(reply) } else { expect reply.starts_with("ERR not-approved ") }
}

fn Scientist.ask_for_even_sheet(edit self) {
  reply = @say("SHEET even")
  if @is_approved {
    @judge.check_even_sheet(reply, @say("SHEET"))
  } else {
    expect reply.starts_with("ERR not-approved ")
  }
}

fn Scientist.expect_final(self, sheet: Str) {
  @judge.check_sheet(sheet, "final")
  expect @draft == sheet.replace("final", "draft")
}

fn draw_short_tag(edit rng: random.Rng) -> Text {
  length = 1 + rng.below(6)
  nth_tag(rng.below(4.pow(length)), length)
}

// Returns all that the server said.
fn hold_dialogue(seed: u32, has_second_tags: Bool) -> Text {
  var rng = random.new(seed)
  direction = sequencer.Direction.all[if has_second_tags { rng.below(2) } else { 0 }]
  var scientist = Scientist(1 + rng.below(3), direction)
  for _ in 0..150 {
    name = names[rng.below(names.size)]
    asks_for_tag2 = has_second_tags and rng.below(3) > 0
    pair2: (Int, Int)? = if asks_for_tag2 { (1 + rng.below(5), rng.below(2)) } else { none }
    match rng.below(10) {
      0 => scientist.negotiate(3 + rng.below(2), rng.below(2), pair2)
      1 => scientist.negotiate(1 + rng.below(5), rng.below(3), pair2)
      2..=4 => {
        tag = draw_short_tag(edit rng)
        tag2: Text = if has_second_tags and rng.below(4) > 0 {
          draw_short_tag(edit rng)
        } else {
          ""
        }

        scientist.add(Entry { name, tag, tag2, reads: 1 + rng.below(1 + rng.below(12)) })
      }
      5 => scientist.remove(name)
      6 => scientist.review()
      7 => scientist.check(name)
      else => scientist.approve()
    }

    scientist.ask_for_even_sheet()
    scientist.ask_for_sheet()
  }

  scientist.heard
}

test "whatever is said, every reply is true, and a sheet is final only while approved" (seed: u32) {
  _ = hold_dialogue(seed, has_second_tags: false)
}

test "every reply is true with second tags too" (seed: u32) {
  _ = hold_dialogue(seed, has_second_tags: true)
}

test "the random dialogues reach each kind of reply that's judged" {
  heard = List.filled_by(20, seed => hold_dialogue(u32(seed), has_second_tags: false)).join("")
  for part in ["\n3,", "\ntoo-large,", "\nno-room,", "\ntag-clash,", "\nOK final", "\nNOTE "] {
    expect heard.contains(part)
  }

  expect ["identical", "similar", "shortened"].all(cause => heard.contains(" cause={cause} "))
}

test "the dialogues with second tags reach their causes, both directions and an empty Index2" {
  heard = List.filled_by(20, seed => hold_dialogue(u32(seed), has_second_tags: true)).join("")
  for part in ["=tag2-unread ", "=tag2-missing ", "+2 read=", ",forward\n", ",reverse\n", ",,"] {
    expect heard.contains(part)
  }
}

// Few of the random dialogues' lanes are crowded enough for a cut to confuse two samples. Returns
// the final sheet and the reply to SHEET even.
fn cut_a_crowded_pool(seed: u32) -> (Text, Text) {
  var rng = random.new(seed)
  var scientist = Scientist(1 + rng.below(3), sequencer.Direction.all[rng.below(2)])
  pair2: (Int, Int)? = if rng.below(3) > 0 { (3 + rng.below(2), rng.below(2)) } else { none }
  scientist.negotiate(4, rng.below(2), pair2)
  for name in names {
    tag = draw_short_tag(edit rng)
    tag2: Text = if rng.below(4) > 0 { draw_short_tag(edit rng) } else { "" }
    scientist.add(Entry { name, tag, tag2, reads: 1 + rng.below(3) })
  }

  scientist.review()
  scientist.approve()
  reply = scientist.say("SHEET even")
  sheet = scientist.say("SHEET")
  scientist.expect_final(sheet)
  scientist.judge.check_even_sheet(reply, sheet)
  (sheet, reply)
}

test "SHEET even is refused just when some read would fit two of a lane's rows" (seed: u32) {
  _ = cut_a_crowded_pool(seed)
}

test "the crowded pools reach a cut, and a refusal beyond the first lane" {
  replies = List.filled_by(100, seed => cut_a_crowded_pool(u32(seed)))
  expect replies.any(((sheet, reply)) => reply.contains(",Index2,") and reply != sheet)
  expect replies.any(((_, reply)) => reply.ends_with(" once lane 1 is cut\n"))
  expect replies.any(((_, reply)) => reply.ends_with(" once lane 2 is cut\n"))
}

// The names in each lane of a sheet, whose lanes have to be numbered with no gaps.
fn lanes_on(sheet: Str) -> List<List<Text>> {
  rows = sheet.lines().map(line => line.split(',').list())
  var lanes = List<List<Text>>()
  for row in rows {
    lane = row[0].to_int() else continue
    expect lane == lanes.size or lane == lanes.size + 1
    lanes.grow_to(lane, [])
    lanes[lane - 1].push(row[1])
  }

  lanes
}

// More samples are better, and then fewer lanes.
fn merit_of(lanes: [List<Text>]) -> (Int, Int) {
  (lanes.sum(lane => lane.size), -lanes.count(lane => not lane.is_empty()))
}

fn draw_addition(edit rng: random.Rng, name: Str) -> Text {
  "ADD {name} {nth_tag(rng.below(65_536), 8)} {1 + rng.below(100)}"
}

// Changes and reviews a pool with too many clashes for the search to find its best plan. Returns
// the sheets.
fn revise_a_hard_pool(seed: Int) -> List<Text> {
  var rng = random.new(seed)
  var session = Dialogue(helpers.machine_with([4, 8, 64][seed % 3], 2000))
  pool = List.filled_by(140, at => "s{at}")
  _ = session.say("SETTINGS 8 2")
  for name in pool { _ = session.say(draw_addition(edit rng, name)) }

  var sheets = List<Text>(), remaining = List<List<Text>>()
  for round in 0..5 {
    sheet = session.say("REVIEW")
    expect merit_of(lanes_on(sheet)) >= merit_of(remaining)
    remaining = lanes_on(sheet)
    sheets.push(sheet)

    if rng.below(2) == 0 { _ = session.say("APPROVE") }
    emptied = rng.below(3 * remaining.size)
    drops_returned = rng.below(3) > 0
    for name in pool {
      lane = remaining.find_where(members => members.has(name))
      if lane == emptied or (lane is none and drops_returned) or rng.below(100) == 0 {
        _ = session.say("REMOVE {name}")
        for edit members in remaining { members.retain(member => member != name) }
        if rng.below(20) == 0 { _ = session.say(draw_addition(edit rng, name)) }
      }
    }

    _ = session.say(
      ["SETTINGS 8 2", "SETTINGS 8 4", draw_addition(edit rng, "new{round}")][rng.below(3)]
    )
  }

  sheets
}

test "whatever is removed or added, a review does as well as what remains of the last plan" {
  _ = revise_a_hard_pool(each(0..9))
}

test "the same commands get the same plans" {
  expect revise_a_hard_pool(1) == revise_a_hard_pool(1)
}

test "CHECK lists 4,096 clashes at most, each once, and counts them all" {
  var session = Scientist(2).session
  for number in 0..91 { _ = session.say("ADD a{number} AAA 1") }  // These make 4,095 pairs.
  _ = session.say("ADD c0 CCC 1")

  for (name, total) in [("c1", 4096), ("c2", 4098)] {
    _ = session.say("ADD {name} CCC 1")
    report = session.say("CHECK")
    expect report.ends_with("\nOK clashes={total} listed=4096\n")
    expect report.lines().size == 4097 and Set.of(report.lines().map(line => "{line}")).size == 4097
  }

  expect session.say("CHECK c2").ends_with("\nOK clashes=2 listed=2\n")
}

// A shutdown cancels the work that's still running when its time is up.
test "work that's canceled is refused as busy, and changes nothing" {
  line = each("CHECK", "CHECK a", "REVIEW", "SHEET even")
  var session = Scientist(2).session
  for earlier in ["ADD a AAA 1", "REVIEW", "APPROVE"] {
    _ = session.say(earlier)
    if line == "SHEET even" and earlier != "APPROVE" { continue }  // It has no work to do yet.
    before = session
    reply = tasks.cancel_when(() => session.say(line), () => {})
    expect reply == "ERR busy try again later\n"
    expect session == before
  }
}

test "any words after a command get a reply that ends properly" (words: List<Text>) {
  var session = Scientist(2).session
  for verb in ["SETTINGS", "ADD", "REMOVE", "CHECK", "REVIEW", "SHEET"] {
    expect ends_properly(session.say("{verb} {words.join(" ")}"))
  }
}
