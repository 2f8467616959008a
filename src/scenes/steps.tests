// The steps that the scenes share. A scene runs the real main on a simulated network and clock.
import server/scenarios { write_bytes }
import /src/main
import /test/support/kit { nth_tag }

pub const small_machine = "--lanes 2 --lane-capacity 100 --max-tag-length 12"
pub const small_greeting = "OK ready lanes=2 lane-capacity=100 max-tag-length=12\n"

pub const not_reviewed = "ERR not-reviewed send REVIEW first\n"
pub const not_approved = "ERR not-approved send REVIEW and then APPROVE\n"

pub fn with_server(options: Str, scenario: fn()) {
  flags = "--listen 127.0.0.1:8090 {options}"
  scenarios.run(main.main, settings: flags.words().list(), scenario)
}

// ## Talking to the server

// Sends a line on the named connection, which stays open, and returns what arrives within a second.
pub fn ask(connection: Str, line: Str) -> Text {
  write_bytes(connection, "{line}\n", 1s).bytes().utf8_lossy()
}

pub fn receive(connection: Str) -> Text { write_bytes(connection, "", 1s).bytes().utf8_lossy() }

// ## Setting up a submission

// Connects, agrees on settings such as "8 1", and adds samples such as "a ACGT 100".
pub fn submit(connection: Str, numbers: Str, samples: [Text] = []) {
  (greeting, reply) = ask(connection, "SETTINGS {numbers}").cut('\n')
  expect greeting.starts_with("OK ready ") and reply == agreement_to(numbers)[..]
  add_all(connection, samples)
}

pub fn add_all(connection: Str, samples: [Text]) {
  for batch in samples.chunks(250) {  // The simulated network only holds 64 KB.
    replies = ask(connection, batch.map(sample => "ADD {sample}").join("\n")).lines()
    expect replies.size == batch.size and replies.all(reply => reply.starts_with("OK added "))
  }
}

// Reviews and approves, and returns the final sheet.
pub fn approve(connection: Str) -> Text {
  _ = ask(connection, "REVIEW")
  ask(connection, "APPROVE")
}

pub fn agreement_to(numbers: Str) -> Text {
  var reply = "OK agreed"
  for at, number in numbers.words().list() {
    reply.add(" {["tag-length", "mismatches", "tag2-length", "mismatches2"][at]}={number}")
  }

  "{reply}\n"
}

// ## Samples to submit

// A plate has what follows the name in each of its samples' ADD lines.
pub fn one_tag_plate(size: Size, reads: Int) -> List<Text> {
  List.filled_by(size, at => "{nth_tag(at, 8)} {reads}")
}

// Names a plate's samples by their positions, as in s0, s1 and so on.
pub fn named(prefix: Str, plate: [Text]) -> List<Text> {
  List.filled_by(plate.size, at => "{prefix}{at} {plate[at]}")
}

// These share a lane only if eight letters are read.
pub const pair: List<Text> = ["a ACGTAAAA 10", "b ACGTACCC 20"]
pub const pair_is_final = "OK final lanes=1 placed=2 returned=0\n"

// These share a lane only while both tags are read.
pub const trio: List<Text> = ["a AAAA+CCCC 100", "b AAAA+gggg 100", "c TTTT+CCCC 100"]
