// A scientist's end of a connection to the built server.
import net
import tasks

pub type Until = end_of_reply | size(Int) | closed

// Reads that far, or until the server closes the connection. It fails if the server is ever silent
// for `patience`.
pub fn read(client: net.Conn, until: Until, patience: Duration = forever) -> Text {
  var heard = ""
  while not has_reached(heard, until)
      and tasks.limit_waits(patience, () => client.next()) is some(piece) {
    heard.add(piece.utf8_lossy())
  }

  if until is :end_of_reply and not has_reached(heard, until) {
    panic("the server closed the connection")
  }

  heard
}

fn has_reached(heard: Str, until: Until) -> Bool {
  match until {
    :end_of_reply =>
      last_line(heard) is some(line) and (line.starts_with("OK ") or line.starts_with("ERR "))
    :size(size) => heard.size >= size
    :closed => false
  }
}

// This is none until that line has all arrived.
fn last_line(text: Str) -> Str? {
  (above, last) = (try text.strip_suffix("\n")).cut_last('\n')
  last else above
}

// Connects, and checks the first line that the server sends.
pub fn connect(port: net.Port, expected: Str) -> net.Conn {
  client = net.connect("127.0.0.1", port)
  check_reply(read(client, :end_of_reply), expected)
  client
}

// Sends a line, and returns its reply.
pub fn ask(client: net.Conn, line: Str) -> Text {
  client.add("{line}\n")
  read(client, :end_of_reply)
}

// The reply has to be just this line.
pub fn check_reply(reply: Str, expected: Str) {
  if reply != "{expected}\n" { panic("expected {expected}, but got {reply}") }
}

// The reply has to end with this line.
pub fn check_end(reply: Str, expected: Str) {
  check_reply("{last_line(reply) else reply}\n", expected)
}
