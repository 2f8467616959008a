// The server's options, and the greeting that gives them. The other scenes are in scenes/.
import server/scenarios { checkpoint }
import ./scenes/steps { receive, with_server }

with scenarios

test "the machine has eight lanes unless the options say otherwise" {
  with_server("", () => {
    expect receive("ann") == "OK ready lanes=8 lane-capacity=400000000 max-tag-length=32\n"
  })
}

test "only a reverse machine's greeting gives its direction" {
  (direction, end) = each(("forward", ""), ("reverse", " tag2-direction=reverse"))
  with_server("--tag2-direction {direction}", () => {
    expect receive("ann") == "OK ready lanes=8 lane-capacity=400000000 max-tag-length=32{end}\n"
  })
}

test "any other direction is a bad option" {
  direction = each("sideways", "Reverse", "rev", "1", "")
  scenarios.run(main, autostart: false, () => {
    since = checkpoint()
    scenarios.start(["--listen", "127.0.0.1:8090", "--tag2-direction", direction])
    expect since.exit_codes() == [2]
  })
}

test "a number that's out of range is a bad option, and is named" {
  (option, value) =
    each(("--lanes", "0"), ("--lanes", "65"), ("--lane-capacity", "0"), ("--max-tag-length", "33"))
  scenarios.run(main, autostart: false, () => {
    since = checkpoint()
    scenarios.start(["--listen", "127.0.0.1:8090", option, value])
    expect since.exit_codes() == [2]
    expect since.was_logged(option)
    expect since.output().is_empty()
  })
}
