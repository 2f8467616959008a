// A server that checks whether DNA samples can share a sequencing run, and divides them among
// lanes. README.md describes its protocol.
import cli
import net
import tasks
import server/listener
import ./sequencer { Direction, LaneCount, Reads, Sequencer, TagLength }
import ./talk

data Options {
  listen: net.Address,                   // where scientists connect
  lanes: LaneCount = 8,                  // the number of lanes in a run
  lane_capacity: Reads = 400_000_000,    // the number of reads that one lane gives
  max_tag_length: TagLength = 32,        // the most letters of a tag that the machine can read
  tag2_direction: Direction = :forward,  // which way the machine reads a second tag
}

Options is cli.Cli { tag2_direction as "--tag2-direction" }

// The exit code is 2 for a bad option, and 1 for any other failure.
pub fn main() {
  Options { listen: address, lanes, lane_capacity, max_tag_length, tag2_direction } =
    cli.read<Options>("pool")
  machine = Sequencer { lanes, lane_capacity, max_tag_length, tag2_direction }
  has_listened = listener.serve(
    address.host,
    address.port,
    talk.options,
    port => Console.line("listening on {address.line_with_port(port)}"),
    connection => talk.handle_connection(edit connection, machine),
    talk.send_goodbye,
  )
  if not has_listened { tasks.quit(1) }
}
