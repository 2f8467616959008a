// On a full server, a connection that has sent nothing gives its place to a newcomer.
import tasks
import ./support/client { check_reply, connect, read }
import ./support/crowd { add_first_samples, admit, greeting, places }

fn main() {
  running = crowd.start_server()
  scientists = admit(running.port, places - 1)
  silent = connect(running.port, greeting)
  _ = tasks.sleep(6s)

  _newcomer = connect(running.port, greeting)
  check_reply(read(silent, :closed, patience: 60s), "ERR server-full")
  add_first_samples(scientists)
  running.stop()
}
