// One scientist's settings, samples and approval, and the rules for changing them.
import ./lanes { Lane }
import ./planner
import ./plans { Plan }
import ./refusal { Refusal }
import ./remnants { Remnant }
import ./samples { Sample }
import ./sequencer { Sequencer, Settings }

pub const max_samples = 4096

// The last plan is kept here alone. Once a change of samples has canceled it, `submitting` has what
// remains of it, which the next review has to match.
pub type Stage = submitting(Remnant?) | reviewed(Plan) | approved(Plan)

type Change = new_settings | added(Sample) | removed(Sample)

pub type Submission {
  pub readonly machine: Sequencer,
  pub readonly settings: Settings,
  pub readonly pool: List<Sample> = [],
  pub readonly stage: Stage = :submitting(none),
}
  claim @pool.size <= max_samples
  // A name on a sheet stands for just one sample.
  claim every i, first in @pool {
    every j, second in @pool { i == j or first.name != second.name }
  }
  // A plan is always for the settings and the samples as they stand.
  claim if @stage is :reviewed(plan) | :approved(plan) {
    plan.machine == @machine and plan.settings == @settings and plan.accounts_for(@pool)
  }
  // So is what remains of one.
  claim if @stage is :submitting(some(remnant)) { remnant.is_for(@pool, @settings, @machine) }
  // Samples that can all share one lane aren't split.
  claim if @stage is :reviewed(plan) | :approved(plan) {
    if plans.can_share_a_lane(@pool, @settings, @machine) { plan.lanes[0].members == @pool }
  }
  // Any change cancels the review and the approval.
  claim every method {
    if @settings != old @settings or @pool != old @pool { @stage is :submitting(_) }
  }
  // Nothing else brings an approval back, not even undoing the change.
  claim every method except [approve] {
    if @stage is :approved(_) { identical(@stage, old @stage) }
  }

// What remains of the last plan's lanes. There are none until a review under these settings.
pub spec fn Submission.last_lanes(self) -> [Lane] {
  match @stage {
    :submitting(none) => []
    :submitting(some(remnant)) => remnant.lanes
    :reviewed(plan) | :approved(plan) => plan.lanes
  }
}

pub fn Submission.new(machine: Sequencer, settings: Settings) -> Submission {
  Submission { machine, settings }
}

pub fn Submission.position_of(self, name: Str) -> Size {
  @pool.find_where(sample => sample.name == name) else fail Refusal.unknown_sample
}

pub fn Submission.agree(edit self, settings: Settings) {
  claim @settings == settings and @pool == old @pool

  if settings == @settings { return }
  @settings = settings
  @stage.cancel_plan(:new_settings)
}

pub fn Submission.add(edit self, take sample: Sample) {
  claim succeeds
    == (old @pool.size < max_samples
      and not (old @pool).any(other => other.name == old sample.name))
  claim if succeeds { @pool == old @pool + [old sample] } else { identical(self, old self) }

  if @pool.any(other => other.name == sample.name) { fail Refusal.duplicate_name }
  if @pool.size >= max_samples { fail Refusal.too_many_samples }
  @stage.cancel_plan(:added(sample))
  @pool.push(sample)
}

pub fn Submission.remove(edit self, name: Str) {
  claim every sample in old @pool { @pool.has(sample) == (sample.name != name) }
  claim if succeeds { lanes.lose_only(name, old @last_lanes(), @last_lanes()) }

  sample = @pool.remove(@position_of(name))
  @stage.cancel_plan(:removed(sample))
}

// After any change, the last plan can't be approved. What remains of it follows the samples, until
// the settings change.
fn Stage.cancel_plan(edit self, change: Change) {
  var remnant = match take replace(edit self, :submitting(none)) {
    :submitting(none) => return
    :submitting(some(earlier)) => earlier
    :reviewed(plan) | :approved(plan) => Remnant(plan)
  }

  match change {
    :new_settings => return
    :added(sample) => remnant.add(sample)
    :removed(sample) => remnant.remove(sample)
  }

  self = :submitting(remnant)
}

// Returns this submission with a plan. It doesn't edit in place, so that it can run on another
// core.
pub fn Submission.reviewed(self) -> Submission {
  claim result.settings == @settings and result.pool == @pool
  claim if @stage is :submitting(_) {
    result.stage is :reviewed(_)
  } else {
    identical(result, self)
  }

  claim if result.stage is :reviewed(plan) | :approved(plan) { plan.does_as_well_as(@last_lanes()) }

  plan = match @stage {
    :submitting(none) => planner.divide(@pool, @settings, @machine)
    :submitting(some(remnant)) => planner.divide_again(@pool, @settings, @machine, remnant)
    :reviewed(_) | :approved(_) => return self
  }

  Submission { ..self, stage: :reviewed(plan) }
}

pub fn Submission.approve(edit self) {
  // What's approved is the plan that was reviewed.
  claim match old @stage {
    :submitting(_) => fails and @stage is :submitting(_)
    :reviewed(plan) | :approved(plan) => succeeds and identical(@stage, :approved(plan))
  }

  match @stage {
    :submitting(_) => fail Refusal.not_reviewed
    :reviewed(plan) => @stage = :approved(plan)
    :approved(_) => {}
  }
}
