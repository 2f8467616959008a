// Fills the built server with connections. PROGRAM is its path, and PORT is a free port.
import exec
import net
import settings
import tasks

// Half of the server's 256 MiB, at 8 MiB for each connection.
const places = 16

const greeting = "OK ready lanes=8 lane-capacity=400000000 max-tag-length=32"

// Reads a reply that has just one line.
fn read_reply(client: net.Conn) -> Text {
  var reply = ""
  while not reply.ends_with("\n") {
    reply.add((client.next() else panic("the server closed the connection")).utf8_lossy())
  }

  reply.trim()
}

fn check_reply(client: net.Conn, expected: Str) {
  reply = read_reply(client)
  if reply != expected { panic("expected {expected}, but got {reply}") }
}

fn check_answer(client: net.Conn, line: Str, expected: Str) {
  client.add("{line}\n")
  check_reply(client, expected)
}

fn begin(port: net.Port) -> net.Conn {
  client = net.connect("127.0.0.1", port)
  check_reply(client, greeting)
  check_answer(client, "SETTINGS 8 1", "OK agreed tag-length=8 mismatches=1")
  check_answer(client, "ADD a ACGT 1", "OK added a samples=1")
  client
}

// Ends the dialogue with more replies unread than the client's system takes.
fn end_without_reading(port: net.Port, sends_quit: Bool) -> net.Conn {
  client = begin(port)
  client.add("SHEET\n".repeat(10_000))
  if sends_quit { client.add("QUIT\n") } else { Net.shutdown(client) }
  client
}

// Replies that wait for their reader keep its place, until it has read them or gone.
fn check_places_after_ending(port: net.Port) -> List<net.Conn> {
  var clients = List<net.Conn>()
  for at in 0..places {
    clients.push(end_without_reading(port, sends_quit: at % 2 == 0))
  }

  _ = tasks.sleep(5s)
  check_reply(net.connect("127.0.0.1", port), "ERR server-full")

  clients.truncate(places - 2)
  for reader in clients[..2] {
    while tasks.limit_waits(5s, () => reader.next()) is not none {}
  }

  _ = tasks.sleep(1s)
  for _ in 0..4 { clients.push(begin(port)) }
  clients
}

// A connection that has sent nothing has no submission to lose.
fn check_silent_connection(port: net.Port) {
  var scientists = List<net.Conn>()
  for _ in 1..places {
    scientist = net.connect("127.0.0.1", port)
    check_reply(scientist, greeting)
    check_answer(scientist, "SETTINGS 8 1", "OK agreed tag-length=8 mismatches=1")
    scientists.push(scientist)
  }

  silent = net.connect("127.0.0.1", port)
  check_reply(silent, greeting)
  _ = tasks.sleep(6s)
  newcomer = net.connect("127.0.0.1", port)
  check_reply(newcomer, greeting)
  check_reply(silent, "ERR server-full")
  if silent.next() is not none { panic("the silent connection wasn't closed") }
  for scientist in scientists {
    check_answer(scientist, "ADD a ACGT 1", "OK added a samples=1")
  }
}

fn main() {
  program = Env.get("PROGRAM") else panic("PROGRAM isn't set")
  port = settings.port("PORT") else panic("PORT isn't set")
  command = exec.any_program(program, ["--listen", "127.0.0.1:{port}"])
  memory = exec.EnvVar { name: "STET_MEMORY", value: "256M" }
  :started(server) = exec.start(command, exec.Start {
    output: :pipe,
    error: :inherit,
    settings: [memory],
  }) else panic("the server didn't start")

  if Exec.stream(server, :output)?.next() is none { panic("the server didn't start") }

  check_silent_connection(port)
  _ = tasks.sleep(1s)

  var scientists = List<net.Conn>()
  for _ in 0..places { scientists.push(begin(port)) }

  // After five seconds of silence, a listener can be set to give a client's place to a newcomer.
  _ = tasks.sleep(6s)
  newcomer = net.connect("127.0.0.1", port)
  check_reply(newcomer, "ERR server-full")
  if newcomer.next() is not none { panic("the newcomer's connection wasn't closed") }

  // Nobody has lost a submission, and their places are free again once they leave.
  for scientist in take scientists {
    check_answer(scientist, "ADD b TTTT 1", "OK added b samples=2")
    check_answer(scientist, "QUIT", "OK bye")
  }

  _ = begin(port)

  // A shutdown doesn't wait for the clients that still haven't read.
  _ = tasks.sleep(1s)
  _clients = check_places_after_ending(port)
  if exec.stop(server, :term, 10s) is not :exited(0) { panic("the server didn't stop cleanly") }
}
