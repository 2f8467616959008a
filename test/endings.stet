// Ends a dialogue with the built server while its replies are unread, and reads them with pauses.
// The simulated network can't show this, since it never drops what a closed socket still holds.
// slow/pauses.sh makes the pauses long.
import net
import tasks
import ./support/client { Until, read }
import ./support/kit { nth_tag }
import ./support/server

const pool_size = 1536

// The replies come to 300 KB. A client's system takes 70 to 130 KB before the client reads, and the
// server's holds 270 KB more, so the dialogue ends at once, with most of them undelivered.
const sheets = 5

type Ending = quit | lines_after_quit | half_close | quit_and_half_close | silence

fn check_ending(port: net.Port, ending: Ending, pause: Duration) {
  additions = List.filled_by(pool_size, at => "ADD sample_{at} {nth_tag(at, 8)} 1000\n")
  client = net.connect("127.0.0.1", port)
  client.add("SETTINGS 8 0\n{additions.join("")}REVIEW\n{"APPROVE\n".repeat(sheets)}")
  if ending is :quit | :lines_after_quit | :quit_and_half_close { client.add("QUIT\n") }
  if ending is :half_close | :quit_and_half_close { Net.shutdown(client) }

  var replies = ""
  for until in [Until.size(60_000), :closed] {
    _ = tasks.sleep(pause)
    if ending is :lines_after_quit { client.add("\nSHEET\n") }
    _ = tasks.sleep(2s)
    replies.add(read(client, until, patience: 60s))
  }

  goodbye = match ending {
    :quit | :lines_after_quit | :quit_and_half_close => "OK bye\n"
    :half_close => ""
    :silence => "ERR idle\n"
  }

  // There's also the greeting, and the replies to SETTINGS and REVIEW.
  count = replies.lines().count(line => line.starts_with("OK ") and line != "OK bye")
  if count != pool_size + sheets + 3
      or not replies.ends_with("OK final lanes=1 placed={pool_size} returned=0\n{goodbye}") {
    panic("replies were lost after {ending}")
  }
}

fn main() {
  running = server.start()
  port = running.port

  // Silence only ends a dialogue after half an hour.
  is_long = Env.get("LONG_PAUSES") is not none
  endings = Ending.all.filter(ending => is_long or ending is not :silence)
  _ = tasks.map(endings, ending => check_ending(port, ending, if is_long { 20m } else { 4s }))
  running.stop()
}
