// Ends a dialogue with the built server while its replies are unread, and reads them after a pause.
// The simulated network can't show this, since it never drops what a closed socket still holds.
// PROGRAM is the server's path, and PORT is a free port. slow/pauses.sh makes the pause long.
import exec
import net
import settings
import tasks

// The replies to this many are more than the client's system takes before it reads.
const pool_size = 1536

type Ending = quit | blank_line_after_quit | half_close

fn spelling(number: Int) -> Text {
  number.to_radix(4, 8).replace("0", "A").replace("1", "C").replace("2", "G").replace("3", "T")
}

fn check_ending(port: net.Port, ending: Ending, pause: Duration) {
  additions = List.filled_by(pool_size, at => "ADD sample_{at} {spelling(at)} 1000\n")
  client = net.connect("127.0.0.1", port)
  client.add("SETTINGS 8 0\n{additions.join("")}REVIEW\nAPPROVE\n")
  if ending is :half_close { Net.shutdown(client) } else { client.add("QUIT\n") }
  _ = tasks.sleep(4s)
  if ending is :blank_line_after_quit { client.add("\n") }
  _ = tasks.sleep(pause)

  var replies = ""
  while tasks.limit_waits(60s, () => client.next()) is some(piece) {
    replies.add(piece.utf8_lossy())
  }

  // There's also the greeting, and three commands besides the ADDs.
  goodbye = if ending is :half_close { "" } else { "OK bye\n" }
  count = replies.lines().count(line => line.starts_with("OK ") and line != "OK bye")
  if count != pool_size + 4
      or not replies.ends_with("OK final lanes=1 placed={pool_size} returned=0\n{goodbye}") {
    panic("replies were lost after {ending}")
  }
}

fn main() {
  program = Env.get("PROGRAM") else panic("PROGRAM isn't set")
  port = settings.port("PORT") else panic("PORT isn't set")
  pause = if Env.get("LONG_PAUSES") is none { 2s } else { 7m }
  command = exec.any_program(program, ["--listen", "127.0.0.1:{port}"])
  :started(server) = exec.start(command, exec.Start { output: :pipe, error: :inherit })
    else panic("the server didn't start")
  if Exec.stream(server, :output)?.next() is none { panic("the server didn't start") }

  _ = tasks.map(Ending.all, ending => check_ending(port, ending, pause))
  if exec.stop(server, :term, 10s) is not :exited(0) { panic("the server didn't stop cleanly") }
}
