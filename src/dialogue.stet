// One scientist's dialogue: carries out each command, and words its reply.
import cores
import ./protocol { Command }
import ./refusal { Refusal }
import ./reports
import ./samples { Sample }
import ./sequencer { Proposal, Sequencer }
import ./submissions { Submission }

// There's no submission until settings have been agreed.
pub type Dialogue { machine: Sequencer, submission: Submission? = none }

pub fn Dialogue.new(machine: Sequencer) -> Dialogue { Dialogue { machine } }

pub fn Dialogue.greeting(self) -> Text {
  Sequencer { lanes, lane_capacity, max_tag_length } = @machine
  "OK ready lanes={lanes} lane-capacity={lane_capacity} max-tag-length={max_tag_length}\n"
}

pub fn Dialogue.has_begun(self) -> Bool { @submission is not none }

pub fn Dialogue.answer(edit self, command: Command) -> Text {
  match command {
    :settings(proposal) => @negotiate(proposal)
    :add(sample) => @add(sample)
    :remove(name) => @remove(name)
    :check(name) => @check(name)
    :quit => "OK bye\n"
  }
}

fn Dialogue.negotiate(edit self, proposal: Proposal) -> Text {
  settings = match @machine.negotiate(proposal) {
    :agreed(agreed) => agreed
    :counteroffer(offer) => fail Refusal.counteroffer(offer)
  }

  if edit @submission is some(submission) {
    submission.agree(settings)
  } else {
    @submission = Submission(settings)
  }

  "OK agreed tag-length={settings.tag_length} mismatches={settings.mismatches}\n"
}

fn Dialogue.add(edit self, sample: Sample) -> Text {
  edit submission = @submission else fail Refusal.no_settings
  submission.add(sample)
  "OK added {sample.name} samples={submission.pool.size}\n"
}

fn Dialogue.remove(edit self, name: Str) -> Text {
  edit submission = @submission else fail Refusal.no_settings
  submission.remove(name)
  "OK removed {name} samples={submission.pool.size}\n"
}

fn Dialogue.check(self, name: Text?) -> Text {
  submission = @submission else fail Refusal.no_settings
  only: Size? = if name is some(wanted) { submission.position_of(wanted) } else { none }
  cores.compute(() => reports.clash_report(submission, only)) else fail Refusal.busy
}
