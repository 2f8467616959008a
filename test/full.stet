// A full server turns a newcomer away, and keeps the submissions that it has.
import tasks
import ./support/client { ask, check_reply, connect, read }
import ./support/crowd { add_first_samples, admit, places }

fn main() {
  running = crowd.start_server()
  scientists = admit(running.port, places)
  add_first_samples(scientists)

  // After five seconds of silence, a listener can be set to give a client's place to a newcomer.
  _ = tasks.sleep(6s)
  newcomer = connect(running.port, "ERR server-full")
  if read(newcomer, :closed) != "" { panic("the newcomer heard more than a refusal") }

  // Nobody has lost a submission, and their places are free again once they leave.
  for scientist in take scientists {
    check_reply(ask(scientist, "ADD b TTTT 1"), "OK added b samples=2")
    check_reply(ask(scientist, "QUIT"), "OK bye")
  }

  add_first_samples(admit(running.port, 1))
  _ = tasks.sleep(1s)
  add_first_samples(admit(running.port, places))
  running.stop()
}
