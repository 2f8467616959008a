// Sends the built server the largest pools that it takes, several at once.
import net
import random
import tasks
import ./support/client { ask, check_end, check_reply, connect }
import ./support/kit { nth_tag }
import ./support/server

const pool_size = 4096
const greeting = "OK ready lanes=64 lane-capacity=400000000 max-tag-length=32"

// Every name and tag is as long as it can be. Tags repeat after `tag_count` samples, as they do
// when several plates were prepared with the same kit.
fn add_line(number: Int, tag_count: Int) -> Text {
  "ADD {number.zero_pad(64)} {nth_tag(number % tag_count, 32)} 1000"
}

fn submit(port: net.Port, tag_count: Int) {
  client = connect(port, greeting)
  check_reply(ask(client, "SETTINGS 32 0"), "OK agreed tag-length=32 mismatches=0")
  for number in 0..pool_size { _ = ask(client, add_line(number, tag_count)) }
  check_reply(ask(client, add_line(pool_size, tag_count)), "ERR too-many-samples")

  plates = pool_size / tag_count
  clashes = tag_count * plates * (plates - 1) / 2
  check_end(ask(client, "CHECK"), "OK clashes={clashes} listed={min(clashes, 4096)}")

  lanes = min(plates, 64)
  placed = lanes * tag_count
  totals = "lanes={lanes} placed={placed} returned={pool_size - placed}"
  check_end(ask(client, "REVIEW"), "OK draft {totals}")
  sheet = ask(client, "APPROVE")
  check_end(sheet, "OK final {totals}")
  check_names(sheet)
  if ask(client, "SHEET even") != sheet { panic("a sheet that was even already has changed") }
}

// The whole pool shares one lane. It takes seven letters to tell the long tags apart, and the one
// short tag sets how many an even sheet keeps.
fn submit_mixed_lengths(port: net.Port) {
  client = connect(port, greeting)
  check_reply(ask(client, "SETTINGS 32 0"), "OK agreed tag-length=32 mismatches=0")
  padding = "G".repeat(25)
  for number in 1..pool_size {
    _ = ask(client, "ADD {number.zero_pad(64)} {nth_tag(number, 7)}{padding} 1000")
  }

  sheet = approve_with_short_tag(client, "CCCCCCC")
  if ask(client, "SHEET even") != sheet.replace("{padding},", ",") {
    panic("the indexes weren't cut to seven letters")
  }

  _ = ask(client, "REMOVE short")
  _ = approve_with_short_tag(client, "CCCCCC")
  pair = "{1.zero_pad(64)} and {2.zero_pad(64)}"
  check_end(ask(client, "SHEET even"), "ERR cut-clash {pair} could be confused once lane 1 is cut")
}

fn approve_with_short_tag(client: net.Conn, tag: Str) -> Text {
  _ = ask(client, "ADD short {tag} 1000")
  _ = ask(client, "REVIEW")
  sheet = ask(client, "APPROVE")
  check_end(sheet, "OK final lanes=1 placed={pool_size} returned=0")
  sheet
}

// Random tags and unequal reads that overfill the run, which keeps every part of the planner busy.
fn submit_uneven(port: net.Port) {
  client = connect(port, greeting)
  check_reply(ask(client, "SETTINGS 8 1"), "OK agreed tag-length=8 mismatches=1")
  var rng = random.new(1)
  for number in 0..pool_size {
    tag = nth_tag(rng.below(4.pow(8)), 8)
    _ = ask(client, "ADD {number.zero_pad(64)} {tag} {1 + rng.below(13_000_000)}")
  }

  _ = ask(client, "REVIEW")
  sheet = ask(client, "APPROVE")
  check_names(sheet)
  rows = sheet.lines().map(row => row.split(',').list())
  for lane in 1..=64 { check_lane(rows.filter(row => row[0] == "{lane}")) }

  // Without the returned samples, the run is as full as the planner could make it.
  returned = rows.filter(row => row[0] == "no-room" or row[0] == "tag-clash")
  for row in returned { _ = ask(client, "REMOVE {row[1]}") }
  totals = "lanes=64 placed={pool_size - returned.size} returned=0"
  check_end(ask(client, "REVIEW"), "OK draft {totals}")
}

fn check_lane(rows: [List<Str>]) {
  reads = rows.sum(row => row[3].to_int() else panic("not a number of reads"))
  if reads > 400_000_000 { panic("a lane is over capacity") }
  if reads < 380_000_000 { panic("a lane of an overfull run has much room left") }
  for at, row in rows {
    for earlier in rows[..at] {
      if [0, 1, 2, 3, 4, 5, 6, 7].count(place => row[2][place] != earlier[2][place]) < 3 {
        panic("{earlier[2]} and {row[2]} share a lane")
      }
    }
  }
}

fn check_names(sheet: Str) {
  names = sheet.lines().filter_map(row => row.split(',').get(1)).filter(name => name.size == 64)
  if names.size != pool_size or Set.of(names).size != pool_size {
    panic("the sheet doesn't have each sample once")
  }
}

fn main() {
  running = server.start("--lanes 64")
  port = running.port
  _ = tasks.all(
    () => tasks.map([1, 32, 64, 512, 4096], tag_count => submit(port, tag_count)),
    () => submit_uneven(port),
    () => submit_mixed_lengths(port),
  )

  running.stop()
}
