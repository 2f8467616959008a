// One scientist's dialogue: carries out each command, and words its reply.
import cores
import ./protocol { Command }
import ./refusal { Refusal }
import ./reports
import ./samples { Sample }
import ./sequencer { Proposal, Sequencer }
import ./submissions { Submission }

// There's no submission until settings have been agreed.
pub type Dialogue { machine: Sequencer, submission: Submission? = none }

pub fn Dialogue.new(machine: Sequencer) -> Dialogue { Dialogue { machine } }

pub fn Dialogue.greeting(self) -> Text {
  Sequencer { lanes, lane_capacity, max_tag_length } = @machine
  "OK ready lanes={lanes} lane-capacity={lane_capacity} max-tag-length={max_tag_length}\n"
}

pub fn Dialogue.has_begun(self) -> Bool { @submission is not none }

fn Dialogue.is_approved(self) -> Bool {
  @submission is some(submission) and submission.stage is :approved(_)
}

pub fn Dialogue.answer(edit self, command: Command) -> Text {
  was_approved = @is_approved()
  reply = @carry_out(command)
  if was_approved and not @is_approved() { "NOTE approval-canceled\n{reply}" } else { reply }
}

fn Dialogue.carry_out(edit self, command: Command) -> Text {
  match command {
    :settings(proposal) => @negotiate(proposal)
    :add(sample) => @add(sample)
    :remove(name) => @remove(name)
    :check(name) => @check(name)
    :review => @review()
    :approve => @approve()
    :sheet => @final_sheet()
    :quit => "OK bye\n"
  }
}

fn Dialogue.negotiate(edit self, proposal: Proposal) -> Text {
  settings = match @machine.negotiate(proposal) {
    :agreed(agreed) => agreed
    :counteroffer(offer) => fail Refusal.counteroffer(offer)
  }

  if edit @submission is some(submission) {
    submission.agree(settings)
  } else {
    @submission = Submission(@machine, settings)
  }

  "OK agreed tag-length={settings.tag_length} mismatches={settings.mismatches}\n"
}

fn Dialogue.add(edit self, sample: Sample) -> Text {
  edit submission = @submission else fail Refusal.no_settings
  submission.add(sample)
  "OK added {sample.name} samples={submission.pool.size}\n"
}

fn Dialogue.remove(edit self, name: Str) -> Text {
  edit submission = @submission else fail Refusal.no_settings
  submission.remove(name)
  "OK removed {name} samples={submission.pool.size}\n"
}

fn Dialogue.check(self, name: Text?) -> Text {
  submission = @submission else fail Refusal.no_settings
  only: Size? = if name is some(wanted) { submission.position_of(wanted) } else { none }
  cores.compute(() => reports.clash_report(submission, only)) else fail Refusal.busy
}

fn Dialogue.review(edit self) -> Text {
  edit submission = @submission else fail Refusal.no_settings
  submission = cores.compute(() => submission.reviewed()) else fail Refusal.busy
  if submission.stage is :reviewed(plan) { reports.sheet(plan, :draft) } else { @final_sheet() }
}

fn Dialogue.approve(edit self) -> Text {
  edit submission = @submission else fail Refusal.no_settings
  submission.approve()
  @final_sheet()
}

fn Dialogue.final_sheet(self) -> Text {
  submission = @submission else fail Refusal.no_settings
  :approved(plan) = submission.stage else fail Refusal.not_approved
  reports.sheet(plan, :final)
}
