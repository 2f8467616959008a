// Handles one connection: it reads each line, and sends the reply.
import net
import tasks
import server/listener
import ./dialogue { Dialogue }
import ./protocol
import ./refusal { Refusal }
import ./sequencer { Sequencer }

const max_line_size = 1024

// How much a client may send before it reads a reply. The largest pool's commands take 612 KiB.
const max_read_ahead = 1 << 20

// A person may be looking up a tag, or reading a sheet that hasn't all arrived, and a submission
// ends with its connection.
const max_pause = 30m

// The system doesn't signal that a client has received more, so it's asked this often.
const delivery_check_interval = 100ms

pub const options: listener.Options = listener.Options {
  idle_timeout: max_pause,
  write_timeout: max_pause,
  read_timeout: max_pause,
  // Input to a closed socket resets it, and the client's system may then drop what's unread. A
  // connection that only waits for this gives up its place to a newcomer.
  close_wait: max_pause,
  shutdown_timeout: 4s,
  files_per_connection: 0,
  // The largest pool and its plan take less. A review can take twice this, but few run at once.
  memory_per_connection: 8 << 20,
  limits: tasks.Limits { cpu: :per_slice(10s), memory: 32 << 20 },
}

pub fn handle_connection(edit connection: listener.Connection, machine: Sequencer) {
  // It only sends the greeting, the latest answer or a refusal, so never a sheet that's out of
  // date.
  claim before listener.Connection.send(_, sent) {
    (last Dialogue.greeting returned greeting and sent == greeting.bytes)
      or (last Dialogue.answer returned answer and sent == answer.bytes)
      or (last Refusal.reply returned refusal and sent == refusal.bytes)
  }

  converse(edit connection, machine) catch reason {
    match reason {
      :closed => finish_sending(connection.socket)
      :idle => wait_for_delivery(connection.socket)  // `send_goodbye` has a line to add.
      :full | :draining | :too_long | :stopped(_) | :aborted => {}
    }

    fail reason
  }

  finish_sending(connection.socket)
}

fn converse(edit connection: listener.Connection, machine: Sequencer) {
  var session = Dialogue(machine)
  send_reply(edit connection, session.greeting())
  loop {
    connection.mark_idle()  // A shutdown doesn't wait for a connection that is between requests.
    line = connection.read_line(max_line_size) catch :too_long {
      send_reply(edit connection, Refusal.line_too_long.reply())
      if not session.has_begun() { return }
      connection.skip_line()
      continue
    }

    if line.trim().is_empty() { continue }
    command = protocol.parse(line) catch refused {
      send_reply(edit connection, refused.reply())

      // A stranger may be speaking another protocol, but a typo mustn't cost anyone their pool.
      if refused is :unknown_command and not session.has_begun() { return }
      continue
    }

    reply = session.answer(command) catch refused { refused.reply() }
    send_reply(edit connection, reply)
    if command is :quit { return }
  }
}

// Sends at once, and keeps reading meanwhile, since the client may not read until it has sent all.
fn send_reply(edit connection: listener.Connection, reply: Str) {
  connection.send_while_reading(reply, max_read_ahead)
}

// The client sees the connection close as soon as it has read the last reply.
fn finish_sending(socket: net.ConnId) {
  Net.shutdown(socket)
  wait_for_delivery(socket)
}

// Keeps the socket open until the client's system has every reply, since ours would give up on a
// closed socket's data within minutes. Whatever the client sends meanwhile is ignored.
fn wait_for_delivery(socket: net.ConnId) {
  var undelivered = Net.unacked_bytes(socket), last_delivery = Clock.monotonic()
  var may_send_more = true
  while undelivered > 0 and not listener.is_draining() and not tasks.is_canceled() {
    if Net.peek(socket) is :broken or Clock.monotonic() - last_delivery >= max_pause {
      fail listener.EndReason.aborted
    }

    if may_send_more {
      var ignored = List<u8>()
      input = tasks.limit_waits(delivery_check_interval, () => {
        Net.read(socket, edit ignored, 64 << 10)
      })

      may_send_more = input is not :closed
    } else {
      _ = tasks.sleep(delivery_check_interval)
    }

    left = Net.unacked_bytes(socket)
    if left < undelivered { last_delivery = Clock.monotonic() }
    undelivered = left
  }
}

// The listener calls this whenever a connection ends, unless handle_connection returned normally.
pub fn send_goodbye(socket: net.Conn, reason: listener.EndReason) {
  match reason {
    :full => _ = Net.write(socket, "ERR server-full\n")
    :idle => _ = Net.write(socket, "ERR idle\n")
    :draining => _ = Net.write(socket, "ERR shutting-down\n")
    :too_long | :stopped(_) | :closed | :aborted => {}
  }
}
