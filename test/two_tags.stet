// Sends the built server the largest pool with two tags, whole, before reading any reply.
import net
import random
import ./support/client { read }
import ./support/kit { draw_tag }
import ./support/server

const pool_size = 4096

fn other_strand(tag: Str) -> Text {
  var backwards = ""
  for letter in tag.lower_ascii().chars { backwards = "{letter}{backwards}" }
  backwards.replace("a", "T").replace("t", "A").replace("c", "G").replace("g", "C")
}

fn submit(port: net.Port) {
  var rng = random.new(1)
  tag_pairs = List.filled_by(pool_size, _ => (draw_tag(edit rng, 32), draw_tag(edit rng, 32)))
  var commands = "SETTINGS 32 12 32 12\n"
  for number, (tag, tag2) in tag_pairs {
    commands.add("ADD {number.zero_pad(64)} {tag}+{tag2} {1 + rng.below(13_000_000)}\n")
  }

  client = net.connect("127.0.0.1", port)
  client.add("{commands}CHECK\nREVIEW\nAPPROVE\nQUIT\n")

  // `stet test --scripts` gives a development build, which is too slow to time, so only
  // slow/timed.sh sets TIMED.
  replies = read(client, :closed, patience: if Env.get("TIMED") is none { forever } else { 10s })

  // There's also the greeting, and five commands besides the ADDs.
  if replies.lines().count(line => line.starts_with("OK ")) != pool_size + 6 {
    panic("not every reply ended with OK")
  }

  (_, sheet) = replies.cut_text("Status,final\n")
  check_sheet(sheet else panic("there's no final sheet"), tag_pairs)
}

fn check_sheet(sheet: Str, tag_pairs: [(Text, Text)]) {
  rows = sheet.lines().map(line => line.split(',').list()).filter(row => row.get(1)?.size == 64)
  if rows.size != pool_size or Set.of(rows.map(row => "{row[1]}")).size != pool_size {
    panic("the sheet doesn't have each sample once")
  }

  for lane in 1..=64 {
    members = rows.filter(row => row[0] == "{lane}")
    if members.is_empty() { panic("lane {lane} is unused") }
    for at, row in members {
      (tag, tag2) = tag_pairs[row[1].to_int() else panic("not a name that was submitted")]
      if row[2] != tag or row[3] != other_strand(tag2) { panic("{row[1]} has a wrong index") }
      if members[..at].any(
        earlier => are_near(row[2], earlier[2]) and are_near(row[3], earlier[3])
      ) {
        panic("{row[1]} could be confused with another sample in its lane")
      }
    }
  }
}

fn are_near(first: Str, second: Str) -> Bool {
  var differences = 0
  for at in 0..32 { differences += Int(first[at] != second[at]) }
  differences <= 24
}

fn main() {
  running = server.start("--lanes 64 --tag2-direction reverse")
  submit(running.port)
  running.stop()
}
