// Sends the built server the largest pool with two tags, whole, before reading any reply. PROGRAM
// is its path, and PORT is a free port.
import exec
import net
import random
import settings
import ./support/kit { draw_tag }

const pool_size = 4096

fn other_strand(tag: Str) -> Text {
  var backwards = ""
  for letter in tag.lower_ascii().chars { backwards = "{letter}{backwards}" }
  backwards.replace("a", "T").replace("t", "A").replace("c", "G").replace("g", "C")
}

// `stet test --scripts` gives a development build, which is too slow to time, so only
// slow/timed.sh sets TIMED.
fn read_all_replies(client: net.Conn) -> Text {
  is_timed = Env.get("TIMED") is not none
  var replies = "", last_heard = Clock.monotonic()
  while client.next() is some(piece) {
    if is_timed and Clock.monotonic() - last_heard >= 10s { panic("a reply took ten seconds") }
    last_heard = Clock.monotonic()
    replies.add(piece.utf8_lossy())
  }

  replies
}

fn submit(port: net.Port) {
  var rng = random.new(1)
  tag_pairs = List.filled_by(pool_size, _ => (draw_tag(edit rng, 32), draw_tag(edit rng, 32)))
  var commands = "SETTINGS 32 12 32 12\n"
  for number, (tag, tag2) in tag_pairs {
    commands.add("ADD {number.zero_pad(64)} {tag}+{tag2} {1 + rng.below(13_000_000)}\n")
  }

  client = net.connect("127.0.0.1", port)
  client.add("{commands}CHECK\nREVIEW\nAPPROVE\nQUIT\n")
  replies = read_all_replies(client)

  // There's also the greeting, and five commands besides the ADDs.
  if replies.lines().count(line => line.starts_with("OK ")) != pool_size + 6 {
    panic("not every reply ended with OK")
  }

  (_, sheet) = replies.cut_text("Status,final\n")
  check_sheet(sheet else panic("there's no final sheet"), tag_pairs)
}

fn check_sheet(sheet: Str, tag_pairs: [(Text, Text)]) {
  rows = sheet.lines().map(line => line.split(',').list()).filter(row => row.get(1)?.size == 64)
  if rows.size != pool_size or Set.of(rows.map(row => "{row[1]}")).size != pool_size {
    panic("the sheet doesn't have each sample once")
  }

  for lane in 1..=64 {
    members = rows.filter(row => row[0] == "{lane}")
    if members.is_empty() { panic("lane {lane} is unused") }
    for at, row in members {
      (tag, tag2) = tag_pairs[row[1].to_int() else panic("not a name that was submitted")]
      if row[2] != tag or row[3] != other_strand(tag2) { panic("{row[1]} has a wrong index") }
      if members[..at].any(
        earlier => are_near(row[2], earlier[2]) and are_near(row[3], earlier[3])
      ) {
        panic("{row[1]} could be confused with another sample in its lane")
      }
    }
  }
}

fn are_near(first: Str, second: Str) -> Bool {
  var differences = 0
  for at in 0..32 { differences += Int(first[at] != second[at]) }
  differences <= 24
}

fn main() {
  program = Env.get("PROGRAM") else panic("PROGRAM isn't set")
  port = settings.port("PORT") else panic("PORT isn't set")
  command = exec.any_program(program, [
    "--listen",
    "127.0.0.1:{port}",
    "--lanes",
    "64",
    "--tag2-direction",
    "reverse",
  ])
  :started(server) = exec.start(command, exec.Start { output: :pipe, error: :inherit })
    else panic("the server didn't start")
  if Exec.stream(server, :output)?.next() is none { panic("the server didn't start") }

  submit(port)
  if exec.stop(server, :term, 10s) is not :exited(0) { panic("the server didn't stop cleanly") }
}
