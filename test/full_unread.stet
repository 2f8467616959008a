// Replies that wait for their reader keep its place on a full server, until it has read them or
// gone.
import tasks
import ./support/client { connect, read }
import ./support/crowd { add_first_samples, admit, places }

fn main() {
  running = crowd.start_server()
  var scientists = admit(running.port, places)
  add_first_samples(scientists)

  // Each ends its dialogue with more replies unread than its system takes.
  for at, scientist in scientists {
    scientist.add("SHEET\n".repeat(10_000))
    if at % 2 == 0 { scientist.add("QUIT\n") } else { Net.shutdown(scientist) }
  }

  _ = tasks.sleep(5s)
  _ = connect(running.port, "ERR server-full")

  // Two go and two read, which frees four places.
  scientists.truncate(places - 2)
  for reader in scientists[..2] { _ = read(reader, :closed, patience: 5s) }
  _ = tasks.sleep(1s)
  newcomers = admit(running.port, 4)
  add_first_samples(newcomers)

  // A shutdown doesn't wait for the clients that still haven't read.
  running.stop()
}
