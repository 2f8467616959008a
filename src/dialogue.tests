// Holds random dialogues, and judges each sheet's text by the spec's words alone.
import random

const lane_count = 2
const capacity = 10

data Entry { tag: Text, reads: Int }

type Model {
  tag_length: Int = 3,
  mismatches: Int = 0,
  entries: Map<Text, Entry> = Map(),
  is_reviewed: Bool = false,
  is_approved: Bool = false,
}

fn Model.note_change(edit self) {
  @is_reviewed = false
  @is_approved = false
}

fn Model.entry(self, name: Str) -> Entry { @entries.get(name) else panic("not submitted") }

fn spelling(number: Int, length: Int) -> Text {
  number.to_radix(4, length).replace("0", "A").replace("1", "C").replace("2", "G").replace("3", "T")
}

fn Model.could_be_read_as(self, tag: Str, letters: Str) -> Bool {
  var misread = 0
  for at in 0..min(tag.size, letters.size) { misread += Int(tag[at] != letters[at]) }
  misread <= @mismatches
}

fn Model.judge(self, sheet: Str) {
  expect sheet.contains("TagLength,{@tag_length}\nMismatches,{@mismatches}\n")
  rows = sheet.lines()
    .map(line => line.split(',').list())
    .filter(row => row.size > 2 and row[1] != "Sample_ID")
  expect rows.map(row => "{row[1]}").sorted() == @entries.keys().sorted()
  expect rows.all(row => row[0] is "1" | "2" | "too-large" | "no-room" | "tag-clash")

  for lane in 1..=lane_count {
    var members = List<Entry>()
    for row in rows.filter(row => row[0] == "{lane}") {
      entry = @entry(row[1])
      expect row[2] == entry.tag.first_bytes(@tag_length) and row[3] == "{entry.reads}"
      members.push(entry)
    }

    expect members.sum(member => member.reads) <= capacity
    for number in 0..4.pow(@tag_length) {
      letters = spelling(number, @tag_length)
      expect members.count(member => @could_be_read_as(member.tag, letters)) <= 1
    }
  }
}

fn Dialogue.say(edit self, line: Str) -> Text {
  @answer(protocol.parse(line)) catch refused { refused.reply() }
}

test "whatever is said, sheets are safe and complete, and final only while approved" {
  var rng = random.new(each(0..20)), model = Model {}
  var session =
    Dialogue(Sequencer { lanes: lane_count, lane_capacity: capacity, max_tag_length: 4 })
  _ = session.say("SETTINGS 3 0")
  for _ in 0..150 {
    name = "s{rng.below(8)}"
    match rng.below(8) {
      0 => {
        (tag_length, mismatches) = (3 + rng.below(2), rng.below(2))
        expect session.say("SETTINGS {tag_length} {mismatches}").contains("OK agreed")
        if (tag_length, mismatches) != (model.tag_length, model.mismatches) { model.note_change() }
        model = Model { ..model, tag_length, mismatches }
      }
      1..=3 => {
        length = 2 + rng.below(5)
        entry = Entry {
          tag: spelling(rng.below(4.pow(length)), length),
          reads: 1 + rng.below(1 + rng.below(12)),
        }

        is_new = not model.entries.has(name)
        expect session.say("ADD {name} {entry.tag} {entry.reads}").contains("OK added") == is_new
        if is_new {
          model.entries[name] = entry
          model.note_change()
        }
      }
      4 => {
        expect session.say("REMOVE {name}").contains("OK removed") == model.entries.has(name)
        if model.entries.swap_remove(name) is not none { model.note_change() }
      }
      5 => {
        model.judge(session.say("REVIEW"))
        model.is_reviewed = true
      }
      else => {
        expect session.say("APPROVE").contains("Status,final") == model.is_reviewed
        model.is_approved = model.is_reviewed
      }
    }

    sheet = session.say("SHEET")
    if model.is_approved {
      model.judge(sheet)
    } else {
      expect sheet.starts_with("ERR not-approved")
    }
  }
}

test "any words after a command get a reply that ends properly" (words: List<Text>) {
  var session =
    Dialogue(Sequencer { lanes: lane_count, lane_capacity: capacity, max_tag_length: 4 })
  _ = session.say("SETTINGS 3 0")
  for verb in ["SETTINGS", "ADD", "REMOVE", "CHECK", "REVIEW"] {
    reply = session.say("{verb} {words.join(" ")}")
    lines = reply.lines()
    expect lines.find_where(line => line.starts_with("OK ") or line.starts_with("ERR "))
      == lines.size - 1
  }
}
