// How a connection reads lines, waits for its client, and ends.
import net
import tasks
import server/scenarios { checkpoint, send_sigterm, wait, write_bytes }
import ./steps { approve, ask, receive, small_greeting, small_machine, submit, with_server }

with scenarios

// ## Lines

test "a stranger's bad line closes the connection" {
  with_server(small_machine, () => {
    unknown = write_bytes("mail", "EHLO there\nSETTINGS 8 1\n", 1s)
    expect unknown.bytes() == "{small_greeting}ERR unknown-command\n"
    expect unknown.is_closed()

    long = write_bytes("noise", "{"x".repeat(2000)}\nSETTINGS 8 1\n", 1s)
    expect long.bytes() == "{small_greeting}ERR line-too-long\n"
    expect long.is_closed()
  })
}

test "a stranger's overlong line closes the connection, even if it never ends" {
  with_server(small_machine, () => {
    reply = write_bytes("noise", "x".repeat(2000), 1s)
    expect reply.bytes() == "{small_greeting}ERR line-too-long\n"
    expect reply.is_closed()
  })
}

test "once settings are agreed, a bad line is only refused" {
  with_server(small_machine, () => {
    submit("ann", "8 1")
    expect ask("ann", "SETINGS 8 1") == "ERR unknown-command\n"
    expect ask("ann", "x".repeat(2000)) == "ERR line-too-long\n"
    expect write_bytes("ann", [0xff, '\n'], 1s).bytes() == "ERR unknown-command\n"
    expect ask("ann", "QUIT now") == "ERR usage QUIT\n"
    expect ask("ann", "QUIT") == "OK bye\n"
  })
}

test "a line can have 1,024 bytes, and a longer one isn't carried out" {
  with_server(small_machine, () => {
    submit("ann", "8 1")
    expect ask("ann", "ADD a ACGT 1".pad_end(1025)) == "ERR line-too-long\n"
    expect ask("ann", "ADD a ACGT 1".pad_start(2000)) == "ERR line-too-long\n"
    expect ask("ann", "ADD a ACGT 1".pad_end(1024)) == "OK added a samples=1\n"
  })
}

test "an overlong line is refused once, as soon as it's too long, however it arrives" {
  line = "ADD a ACGT 1".pad_start(6000)
  piece_size = each(100, 1000, 1024, 1100, 5988, 6000)
  with_server(small_machine, () => {
    submit("ann", "8 1")
    var heard = "", sent = 0
    for piece in line.bytes.chunks(piece_size) {
      heard.add(write_bytes("ann", piece, 1s).bytes().utf8_lossy())
      sent += piece.size
      expect heard == if sent > 1024 { "ERR line-too-long\n" } else { "" }
    }

    expect ask("ann", "") == ""
    expect ask("ann", "ADD a ACGT 1") == "OK added a samples=1\n"
  })
}

test "a command that arrives in pieces waits for its end" {
  with_server(small_machine, () => {
    submit("ann", "8 1")
    expect write_bytes("ann", "ADD a ACGT 1", 1s).bytes() == ""
    expect ask("ann", "00") == "OK added a samples=1\n"
    expect ask("ann", "REVIEW").contains("\n1,a,ACGT,100\n")
  })
}

// ## Clients that pause as they send

test "a scientist may think for half an hour" {
  with_server(small_machine, () => {
    submit("ann", "8 1")
    wait(29m)
    expect receive("ann") == ""
    wait(2m)
    expect receive("ann") == "ERR idle\n"
  })
}

test "a scientist may stop partway through a line, for up to half an hour" {
  with_server("", () => {
    submit("ann", "8 1", ["a ACGTACGT 100"])
    expect write_bytes("ann", "ADD b CC", 1s).bytes() == ""
    wait(5m)
    expect ask("ann", "CCCCCC 100") == "OK added b samples=2\n"

    expect write_bytes("ann", "ADD c GG", 1s).bytes() == ""
    wait(29m)
    expect receive("ann") == ""
    wait(61s)
    reply = write_bytes("ann", "", 1s)
    expect reply.bytes() == "ERR idle\n"
    expect reply.is_closed()
  })
}

test "a pause of under half an hour, after any byte of a dialogue, changes no reply" {
  typed = "SETTINGS 8 1\r\n\nADD a ACGT 1\n{"x".repeat(1030)}\nOOPS\nREVIEW\nAPPROVE\nQUIT\n"
  pause = each(61s, 29m)
  with_server(small_machine, () => {
    expected = write_bytes("prompt", typed, 1s).bytes()
    expect expected.ends_with("OK final lanes=1 placed=1 returned=0\nOK bye\n")

    var heard = List<u8>()
    for at, byte in typed.bytes {
      heard.append(write_bytes("slow", [byte], 1s).bytes())
      if not 40 < at < 1040 { wait(pause) }  // The overlong line's middle is all alike.
    }

    expect heard == expected
  })
}

// ## Clients that don't read at once

fn send_without_reading(connection: Str, line: Str) {
  expect write_bytes(connection, "{line}\n", 0s).bytes() == ""
}

// Fails if the connection is reset.
fn read_to_end(client: net.Conn) -> Text {
  var replies = List<u8>()
  while client.next() is some(piece) { replies.append(piece) }
  replies.utf8_lossy()
}

// Their sheet is more than the simulated network's 64 KB can hold. Each has the longest name, and
// is too large for the small machine's lanes, which makes it quick to plan.
fn bulky_samples() -> List<Text> { List.filled_by(1000, at => "{at.zero_pad(64)} ACGT 101") }

test "a scientist may stop for five minutes partway through a long sheet" {
  with_server(small_machine, () => {
    submit("ann", "8 1", bulky_samples())
    send_without_reading("ann", "REVIEW")
    wait(5m)
    expect receive("ann").ends_with("OK draft lanes=0 placed=0 returned=1000\n")
  })
}

test "pauses of under half an hour, before or within any reply, change nothing" {
  pause = each(90s, 29m)
  lines = ["CHECK", "REVIEW", "APPROVE", "SHEET", "SETTINGS 9 1", "QUIT"]
  with_server(small_machine, () => {
    submit("prompt", "8 1", bulky_samples())
    replies = lines.map(line => ask("prompt", line))

    submit("slow", "8 1", bulky_samples())
    for at, line in lines {
      // The server can't see when a short reply is read, so two pauses there would be one silence.
      if at == 0 or replies[at - 1].size > 64 << 10 { wait(pause) }
      send_without_reading("slow", line)
      wait(pause)
      expect receive("slow") == replies[at]
    }
  })
}

test "a client that leaves a sheet unread for over half an hour is cut off" {
  with_server(small_machine, () => {
    submit("ann", "8 1", bulky_samples())
    send_without_reading("ann", "REVIEW")
    wait(31m)
    expect not receive("ann").contains("OK draft")
  })
}

test "the largest submission can be sent whole before any reply is read" {
  tag = "ACGT".repeat(8)
  tag_word = each(tag, "{tag}+{tag}")
  additions = List.filled_by(4096, at => "ADD {at.zero_pad(64)} {tag_word} 1000000000000000\r\n")
  with_server(small_machine, () => {
    client = net.connect("127.0.0.1", 8090)
    client.add("SETTINGS 8 1\n{additions.join("")}QUIT\n")
    expect read_to_end(client).ends_with(" samples=4096\nOK bye\n")
  })
}

// ## Ending the dialogue

test "QUIT closes the connection" {
  with_server(small_machine, () => {
    reply = write_bytes("ann", "\r\nquit\r\nSETTINGS 8 1\r\n", 1s)
    expect reply.bytes() == "{small_greeting}OK bye\n"
    expect reply.is_closed()
  })
}

test "a last line with no newline isn't carried out" {
  with_server("", () => {
    client = net.connect("127.0.0.1", 8090)
    client.add("SETTINGS 8 1\nADD a ACGTACGT 100\nADD b CCCCCCCC 10")
    Net.shutdown(client)
    expect read_to_end(client).ends_with("\nOK added a samples=1\n")
  })
}

// The commands that submit and approve a pool that takes one lane, for a client that sends them all
// before it reads.
fn commands_for(size: Size) -> Text {
  additions =
    steps.named("sample_", steps.one_tag_plate(size, 1000)).map(sample => "ADD {sample}\n")
  "SETTINGS 8 0\n{additions.join("")}REVIEW\nAPPROVE\n"
}

test "a blank line after QUIT doesn't lose the replies that are unread" {
  size = each(10, 1536)
  with_server("", () => {
    client = net.connect("127.0.0.1", 8090)
    client.add("{commands_for(size)}QUIT\n")
    wait(4s)
    client.add("\n")
    wait(2s)
    expect read_to_end(client).ends_with("OK final lanes=1 placed={size} returned=0\nOK bye\n")
  })
}

test "however a dialogue ends, a client that pauses hears just what a prompt one does" {
  commands = each(
    "EHLO there\n",
    "x".repeat(2000),
    "QUIT\n",
    "{commands_for(3)}QUIT\n",
    "{commands_for(100)}{"SHEET\n".repeat(50)}QUIT\n",  // The network can't hold the replies.
  )
  afterwards = each("", "\n", "SHEET\nSHE", "x".repeat(100_000))
  pause = each(3s, 14m)
  closes_sending_side = each(false, true)
  with_server("", () => {
    prompt = net.connect("127.0.0.1", 8090)
    prompt.add(commands)
    expected = read_to_end(prompt)

    slow = net.connect("127.0.0.1", 8090)
    slow.add(commands)
    wait(pause)
    slow.add(afterwards)
    if closes_sending_side { Net.shutdown(slow) }
    wait(pause)
    expect read_to_end(slow) == expected
  })
}

test "a shutdown doesn't wait for an idle client" {
  with_server(small_machine, () => {
    submit("ann", "8 1")
    since = checkpoint()
    send_sigterm()
    expect since.exit_codes() == [0]
    expect checkpoint().at - since.at < 1000
    expect receive("ann") == "ERR shutting-down\n"
  })
}

test "a shutdown doesn't wait for the rest of a line" {
  with_server("", () => {
    submit("ann", "8 1")
    expect write_bytes("ann", "ADD b CC", 1s).bytes() == ""
    since = checkpoint()
    send_sigterm()
    expect since.exit_codes() == [0]
    reply = write_bytes("ann", "", 1s)
    expect reply.bytes() == "ERR shutting-down\n"
    expect reply.is_closed()
  })
}

// ## Several connections

test "a new connection has nothing of an earlier one's" {
  with_server(small_machine, () => {
    submit("ann", "8 1", steps.pair)
    expect approve("ann").ends_with(steps.pair_is_final)
    scenarios.close("ann")
    submit("ann", "8 1")
    expect ask("ann", "SHEET") == steps.not_approved
    expect ask("ann", "ADD a ACGT 1") == "OK added a samples=1\n"
  })
}

test "scientists who submit at once each get a sheet of their own" {
  with_server(small_machine, () => {
    replies = simulate(only: [], () => tasks.map_index(3, i => {
      ask("client-{i}", "SETTINGS {i + 1} 0\nADD a ACGT 100\nREVIEW\nAPPROVE")
    }))

    for i, tag in ["A", "AC", "ACG"] {
      expect replies[i].contains("Reads\n1,a,{tag},100\n[Returned]")
      expect replies[i].ends_with("OK final lanes=1 placed=1 returned=0\n")
    }
  })
}
