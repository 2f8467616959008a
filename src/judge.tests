// Judges a reply's text by the words of SPEC.md and README.md. It shares no code with the server,
// and decides whether tags can be confused by trying every possible read.
import /test/support/kit

// `tag2` is empty for a sample that has only one tag.
pub data Entry { name: Text, tag: Text, tag2: Text, reads: Int }

pub data Judge {
  lane_count: Int,
  capacity: Int,
  direction: Text,
  tag_length: Int,
  mismatches: Int,
  tag2_length: Int = 0,  // This is 0 while the second tag isn't read.
  mismatches2: Int = 0,
  entries: List<Entry> = [],
}

const reads_by_length: List<List<Text>> = List.filled_by(5, length => kit.all_tags(length))

fn unequal_letters(first: Str, second: Str) -> Int {
  var count = 0
  for at in 0..min(first.size, second.size) { count += Int(first[at] != second[at]) }
  count
}

// All of a sample's second tag, in the order and the letters that the machine sees.
fn Judge.whole_tag2(self, entry: Entry) -> Text {
  if @direction == "forward" { return entry.tag2 }
  var backwards = ""
  for letter in entry.tag2.lower_ascii().chars { backwards = "{letter}{backwards}" }
  backwards.replace("a", "T").replace("t", "A").replace("c", "G").replace("g", "C")
}

fn Judge.could_be_read_as(self, entry: Entry, letters: Str) -> Bool {
  unequal_letters(entry.tag, letters) <= @mismatches
}

fn Judge.tag2_could_be_read_as(self, entry: Entry, letters: Str) -> Bool {
  unequal_letters(@whole_tag2(entry), letters) <= @mismatches2
}

// Any first part can go with any second, so the two are looked for separately.
fn Judge.could_confuse(self, first: Entry, second: Entry) -> Bool {
  reads_by_length[@tag_length].any(letters => {
    @could_be_read_as(first, letters) and @could_be_read_as(second, letters)
  }) and @could_confuse_tag2(first, second)
}

fn Judge.could_confuse_tag2(self, first: Entry, second: Entry) -> Bool {
  @tag2_length == 0 or reads_by_length[@tag2_length].any(letters => {
    @tag2_could_be_read_as(first, letters) and @tag2_could_be_read_as(second, letters)
  })
}

fn Judge.entry(self, name: Str) -> Entry {
  @entries.first_where(entry => entry.name == name) else panic("not submitted")
}

pub fn Judge.check_sheet(self, sheet: Str, status: Str) {
  var settings = "TagLength,{@tag_length}\nMismatches,{@mismatches}\n", index_columns = "Index"
  if @tag2_length > 0 {
    settings.add(
      "Tag2Length,{@tag2_length}\nMismatches2,{@mismatches2}\nTag2Direction,{@direction}\n"
    )
    index_columns.add(",Index2")
  }

  (header, below_header) = sheet.cut_text("[Data]\nLane,Sample_ID,{index_columns},Reads\n")
  (data_section, below_data) =
    (below_header else panic("no [Data]")).cut_text("[Returned]\nReason,Sample_ID,Clashes_With\n")
  var lines = (below_data else panic("no [Returned]")).lines()
  last_line = lines.pop() else panic("no last line")
  placed = data_section.lines().map(line => line.split(',').list())
  returned = lines.map(line => line.split(',').list())

  expect header == "[Header]\nStatus,{status}\n{settings}"
  expect (placed + returned).map(row => "{row[1]}").sorted()
    == @entries.map(entry => entry.name).sorted()

  var lanes = List.filled(@lane_count, List<Entry>())
  for row in placed {
    [lane, name, ..] = row else panic("too few columns")
    entry = @entry(name)
    number = lane.to_int() else panic("not a lane")
    expect 1 <= number <= @lane_count
    var indexes = "{entry.tag.first_bytes(@tag_length)}"
    if @tag2_length > 0 {
      indexes.add(",{@whole_tag2(entry).first_bytes(@tag2_length)}")
    }

    expect row[2..].join(",") == "{indexes},{entry.reads}"
    lanes[number - 1].push(entry)
  }

  for members in lanes { @check_lane(members) }

  for row in returned {
    [reason, name, clashes_with] = row else panic("not three columns")
    @check_return(@entry(name), reason, clashes_with, lanes)
  }

  used = lanes.count(members => not members.is_empty())
  expect lanes[used..].all(members => members.is_empty())
  expect last_line == "OK {status} lanes={used} placed={placed.size} returned={returned.size}"
}

fn Judge.check_lane(self, members: [Entry]) {
  expect members.sum(member => member.reads) <= @capacity
  for letters in reads_by_length[@tag_length] {
    fitted = members.filter(member => @could_be_read_as(member, letters))
    for at, second in fitted {
      expect not fitted[..at].any(first => @could_confuse_tag2(first, second))
    }
  }
}

fn Judge.check_return(self, entry: Entry, reason: Str, clashes_with: Str, lanes: [List<Entry>]) {
  roomy = lanes.filter(members => members.sum(member => member.reads) + entry.reads <= @capacity)
  if roomy.is_empty() {
    expect reason == if entry.reads > @capacity { "too-large" } else { "no-room" }
    expect clashes_with == ""
  } else {
    expect reason == "tag-clash"
    expect roomy.all(members => members.any(member => @could_confuse(member, entry)))
    blamed = @entry(clashes_with)
    expect @could_confuse(blamed, entry) and roomy.any(members => members.has(blamed))
  }
}

// Judges the reply to SHEET even, going only by the text of the sheet that was approved.
pub fn Judge.check_even_sheet(self, reply: Str, approved: Str) {
  (above, below) = approved.cut_text(",Reads\n")
  (data_section, returned) = (below else panic("no [Data]")).cut_text("[Returned]\n")
  rows = data_section.lines().map(line => line.split(',').list())
  even_rows = rows.map(row => even_row(row, rows.filter(other => other[0] == row[0])))

  var refusals = List<Text>()
  for at, second in even_rows {
    for first in even_rows[..at] {
      if first[0] == second[0] and @could_confuse_rows(first, second) {
        pair = "{first[1]} and {second[1]}"
        refusals.push("ERR cut-clash {pair} could be confused once lane {first[0]} is cut\n")
      }
    }
  }

  if refusals.first() is some(refusal) {
    expect reply == refusal
  } else {
    lines = even_rows.map(row => "{row.join(",")}\n").join("")
    expect reply == "{above},Reads\n{lines}[Returned]\n{returned else panic("no [Returned]")}"
  }
}

// A row's indexes come between its name and its reads.
fn even_row(row: [Str], lane: [List<Str>]) -> List<Text> {
  var cells = row.map(cell => "{cell}")
  for column in 2..row.size - 1 {
    for other in lane { cells[column].truncate(other[column].size) }
  }

  cells
}

// The sheet's Index2 has already been turned.
fn Judge.could_confuse_rows(self, first: [Text], second: [Text]) -> Bool {
  Judge { ..self, direction: "forward" }.could_confuse(entry_on(first), entry_on(second))
}

fn entry_on(row: [Text]) -> Entry {
  Entry { name: row[1], tag: row[2], tag2: if row.size == 5 { row[3] } else { "" }, reads: 0 }
}

// Judges the reply to CHECK, for a pool that's too small for its list to be cut short.
pub fn Judge.check_clashes(self, report: Str, only: Str?) {
  var pairs = List<(Entry, Entry)>()
  for at, second in @entries {
    for first in @entries[..at] {
      is_asked_for = only is none or only == first.name or only == second.name
      if is_asked_for and @could_confuse(first, second) { pairs.push((first, second)) }
    }
  }

  lines = report.lines()
  expect lines.size == pairs.size + 1
  expect lines[pairs.size] == "OK clashes={pairs.size} listed={pairs.size}"
  for at, (first, second) in pairs { @check_clash(lines[at], first, second) }
}

fn Judge.cause(self, first: Entry, second: Entry) -> Str {
  is_tag2_read = @tag2_length > 0
  in_tag2 = unequal_letters(@whole_tag2(first), @whole_tag2(second))
  if first.tag == second.tag and first.tag2 == second.tag2 { return "identical" }
  if unequal_letters(first.tag, second.tag) > 2 * @mismatches { return "shortened" }
  if is_tag2_read and in_tag2 > 2 * @mismatches2 { return "shortened" }
  if not is_tag2_read and in_tag2 > 2 * @mismatches { return "tag2-unread" }
  if is_tag2_read and (first.tag2 == "") != (second.tag2 == "") { return "tag2-missing" }
  "similar"
}

fn Judge.check_clash(self, line: Str, first: Entry, second: Entry) {
  (start, example) = line.cut_text(" read=")
  (letters, letters2) = (example else panic("no read")).cut('+')
  expect reads_by_length[@tag_length].has(letters)
  expect @could_be_read_as(first, letters) and @could_be_read_as(second, letters)

  var distance = "{unequal_letters(first.tag.first_bytes(@tag_length), second.tag)}"
  expect (letters2 is not none) == (@tag2_length > 0)
  if letters2 is some(part) {
    expect reads_by_length[@tag2_length].has(part)
    expect @tag2_could_be_read_as(first, part) and @tag2_could_be_read_as(second, part)
    distance2 = unequal_letters(@whole_tag2(first).first_bytes(@tag2_length), @whole_tag2(second))
    distance.add("+{distance2}")
  }

  expect start
    == "CLASH {first.name} {second.name} cause={@cause(first, second)} distance={distance}"
}
