// One scientist's dialogue: carries out each command, and words its reply.
import cores
import ./cuts { Cut }
import ./lanes { Lane }
import ./protocol { Command }
import ./refusal { Refusal }
import ./reports
import ./samples { Sample }
import ./sequencer { Proposal, Sequencer, Settings }
import ./sheet_format { keeps_rows_apart, sheet_of }
import ./submissions { Stage, Submission, max_samples }

// There's no submission until settings have been agreed.
pub type Dialogue { machine: Sequencer, submission: Submission? = none }
  // Plans are for the machine in the greeting, with settings that it can read.
  claim if @submission is some(submission) {
    submission.machine == @machine and @machine.can_read(submission.settings)
  }

pub fn Dialogue.new(machine: Sequencer) -> Dialogue { Dialogue { machine } }

pub fn Dialogue.greeting(self) -> Text {
  Sequencer { lanes, lane_capacity, max_tag_length, tag2_direction } = @machine
  ready = "OK ready lanes={lanes} lane-capacity={lane_capacity} max-tag-length={max_tag_length}"
  match tag2_direction {
    :forward => "{ready}\n"
    :reverse => "{ready} tag2-direction=reverse\n"
  }
}

pub fn Dialogue.has_begun(self) -> Bool { @submission is not none }

fn Dialogue.is_approved(self) -> Bool {
  @submission is some(submission) and submission.stage is :approved(_)
}

pub fn Dialogue.answer(edit self, command: Command) -> Text {
  // A valid command is carried out, and a refused one changes nothing.
  claim succeeds == old @accepts(command)
    or (fails :busy and command is :check(_) | :review | :sheet(:even))
  claim if fails { identical(self, old self) }
  claim @machine == old @machine
  claim if command is :settings(asked) and @machine.negotiate(asked) is :counteroffer(nearest) {
    fails :counteroffer(offer) and offer == nearest
  }

  // The settings and the samples are those that the scientist last asked for.
  claim if succeeds and command is :settings(asked) {
    @settings() is some(settings) and asked.asks_for(settings)
  } else {
    @settings() == old @settings()
  }

  claim if succeeds {
    match command {
      :add(sample) => @pool() == old @pool() + [sample.as_read_by(@machine)]
      :remove(name) => any at, sample in old @pool() {
        sample.name == name and @pool() == (old @pool()).without(at)
      }
      else => @pool() == old @pool()
    }
  }

  // Any change cancels a review or an approval, and nothing else does. A plan only comes from
  // REVIEW, and only APPROVE approves it.
  claim if succeeds {
    match (command, old @stage()) {
      _ if @settings() != old @settings() or @pool() != old @pool() => @stage() is :submitting(_)
      (:review, :submitting(_)) => @stage() is :reviewed(_)
      (:approve, :reviewed(plan)) => identical(@stage(), :approved(plan))
      (_, stage) => identical(@stage(), stage)
    }
  }

  // A review does at least as well as what remains of the last plan's lanes. They lose just the
  // samples that are removed, until the settings change.
  claim if succeeds {
    match (command, @stage()) {
      _ if @settings() != old @settings() => @last_lanes().is_empty()
      (:review, :reviewed(plan) | :approved(plan)) => plan.does_as_well_as(old @last_lanes())
      (:remove(name), _) => lanes.lose_only(name, old @last_lanes(), @last_lanes())
      else => identical(@last_lanes(), old @last_lanes())
    }
  }

  // The reply is true of the dialogue as it now stands, and says when an approval has been lost.
  claim if succeeds {
    if old @stage() is :approved(_) and @stage() is not :approved(_) {
      result == "NOTE approval-canceled\n".bytes + @reply_to(command)
    } else if command is :check(name) {
      @submission is some(submission)
        and reports.is_clash_report(result, submission, @position_of(name))
    } else {
      result == @reply_to(command)
    }
  }

  // Whatever the command, a final sheet is only given for a plan that's approved now.
  claim if succeeds and result.starts_with("[Header]\nStatus,final") {
    @stage() is :approved(plan)
      and result == sheet_of(plan, "final", cut_for(command))
      and @settings() == plan.settings
      and plan.accounts_for(@pool())
      and (cut_for(command) is :agreed or keeps_rows_apart(plan, :even))
  }

  // Asking for a sheet changes nothing, and a cut is only refused for a pair that it would confuse.
  claim if command is :sheet(_) { identical(self, old self) }
  claim if fails :cut_clash(clash) { @stage() is :approved(plan) and clash.is_true_of(plan) }

  was_approved = @is_approved()
  reply = @carry_out(command)
  if was_approved and not @is_approved() { "NOTE approval-canceled\n{reply}" } else { reply }
}

fn Dialogue.carry_out(edit self, command: Command) -> Text {
  match command {
    :settings(proposal) => @negotiate(proposal)
    :add(sample) => @add(sample)
    :remove(name) => @remove(name)
    :check(name) => @check(name)
    :review => @review()
    :approve => @approve()
    :sheet(cut) => @final_sheet(cut)
    :quit => "OK bye\n"
  }
}

fn Dialogue.negotiate(edit self, proposal: Proposal) -> Text {
  settings = match @machine.negotiate(proposal) {
    :agreed(agreed) => agreed
    :counteroffer(offer) => fail Refusal.counteroffer(offer)
  }

  if edit @submission is some(submission) {
    submission.agree(settings)
  } else {
    @submission = Submission(@machine, settings)
  }

  "OK agreed {settings.terms()}\n"
}

fn Dialogue.add(edit self, sample: Sample) -> Text {
  edit submission = @submission else fail Refusal.no_settings
  submission.add(sample.as_read_by(@machine))
  "OK added {sample.name} samples={submission.pool.size}\n"
}

fn Dialogue.remove(edit self, name: Str) -> Text {
  edit submission = @submission else fail Refusal.no_settings
  submission.remove(name)
  "OK removed {name} samples={submission.pool.size}\n"
}

fn Dialogue.check(self, name: Text?) -> Text {
  claim if succeeds and @submission is some(submission) {
    reports.is_clash_report(result, submission, @position_of(name))
  }

  claim if succeeds { not result.starts_with("[Header]") }

  submission = @submission else fail Refusal.no_settings
  only: Size? = if name is some(wanted) { submission.position_of(wanted) } else { none }
  prove only == @position_of(name)
  cores.compute(() => reports.clash_report(submission, only)) else fail Refusal.busy
}

fn Dialogue.review(edit self) -> Text {
  edit submission = @submission else fail Refusal.no_settings
  submission = cores.compute(() => submission.reviewed()) else fail Refusal.busy
  if submission.stage is :reviewed(plan) {
    reports.sheet(plan, :draft)
  } else {
    @final_sheet(:agreed)
  }
}

fn Dialogue.approve(edit self) -> Text {
  edit submission = @submission else fail Refusal.no_settings
  submission.approve()
  @final_sheet(:agreed)
}

fn Dialogue.final_sheet(self, cut: Cut) -> Text {
  submission = @submission else fail Refusal.no_settings
  :approved(plan) = submission.stage else fail Refusal.not_approved
  if cut is :even {
    found = cores.compute(() => cuts.find_clash(plan)) else fail Refusal.busy
    if found is some(clash) { fail Refusal.cut_clash(clash) }
  }

  reports.sheet(plan, :final, cut)
}

// ## Terms for the claims on `answer`

spec fn Dialogue.settings(self) -> Settings? { @submission?.settings }

spec fn Dialogue.pool(self) -> [Sample] {
  if @submission is some(submission) { submission.pool } else { [] }
}

spec fn Dialogue.stage(self) -> Stage { @submission?.stage else :submitting(none) }

spec fn Dialogue.last_lanes(self) -> [Lane] {
  if @submission is some(submission) { submission.last_lanes() } else { [] }
}

spec fn Dialogue.has_sample(self, name: Str) -> Bool {
  any sample in @pool() { sample.name == name }
}

spec fn Dialogue.position_of(self, name: Text?) -> Size? {
  wanted = try name
  (try @submission).pool.find_where(sample => sample.name == wanted)
}

spec fn Dialogue.accepts(self, command: Command) -> Bool {
  match command {
    :settings(asked) => @machine.accepts(asked)
    :add(sample) =>
      @submission is not none and @pool().size < max_samples and not @has_sample(sample.name)
    :remove(name) | :check(some(name)) => @has_sample(name)
    :check(none) | :review => @submission is not none
    :approve => @stage() is not :submitting(_)
    :sheet(:agreed) => @stage() is :approved(_)
    :sheet(:even) => @stage() is :approved(plan) and keeps_rows_apart(plan, :even)
    :quit => true
  }
}

// The reply to a command that has just been carried out, other than CHECK.
spec fn Dialogue.reply_to(self, command: Command) -> [u8] {
  match (command, @settings(), @stage()) {
    (:settings(_), some(settings), _) => agreement_to(settings)
    (:add(sample), _, _) => "OK added {sample.name} samples={@pool().size}\n"
    (:remove(name), _, _) => "OK removed {name} samples={@pool().size}\n"
    (:review, _, :reviewed(plan)) => sheet_of(plan, "draft", :agreed)
    (:review | :approve | :sheet(_), _, :approved(plan)) =>
      sheet_of(plan, "final", cut_for(command))
    (:quit, _, _) => "OK bye\n"
    else => []
  }
}

spec fn cut_for(command: Command) -> Cut {
  if command is :sheet(cut) { cut } else { :agreed }
}

spec fn agreement_to(settings: Settings) -> [u8] {
  start = "OK agreed tag-length={settings.tag.length} mismatches={settings.tag.mismatches}".bytes
  match settings.tag2 {
    some(tag2) => start + " tag2-length={tag2.length} mismatches2={tag2.mismatches}\n"
    none => start + "\n"
  }
}
