// One scientist's dialogue: carries out each command, and words its reply.
import ./protocol { Command }
import ./refusal { Refusal }
import ./sequencer { Proposal, Sequencer, Settings }

pub type Dialogue { machine: Sequencer, settings: Settings? = none }

pub fn Dialogue.new(machine: Sequencer) -> Dialogue { Dialogue { machine } }

pub fn Dialogue.greeting(self) -> Text {
  Sequencer { lanes, lane_capacity, max_tag_length } = @machine
  "OK ready lanes={lanes} lane-capacity={lane_capacity} max-tag-length={max_tag_length}\n"
}

pub fn Dialogue.has_begun(self) -> Bool { @settings is not none }

pub fn Dialogue.answer(edit self, command: Command) -> Text {
  match command {
    :settings(proposal) => @negotiate(proposal)
    :quit => "OK bye\n"
  }
}

fn Dialogue.negotiate(edit self, proposal: Proposal) -> Text {
  settings = match @machine.negotiate(proposal) {
    :agreed(agreed) => agreed
    :counteroffer(offer) => fail Refusal.counteroffer(offer)
  }

  @settings = settings
  "OK agreed tag-length={settings.tag_length} mismatches={settings.mismatches}\n"
}
