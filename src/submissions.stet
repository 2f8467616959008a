// One scientist's settings, samples and approval, and the rules for changing them.
import ./lanes { Lane }
import ./planner
import ./plans { Plan }
import ./refusal { Refusal }
import ./remnants { Remnant }
import ./samples { Sample }
import ./sequencer { Sequencer, Settings }

pub const max_samples = 4096

pub type Stage = submitting | reviewed(Plan) | approved(Plan)

pub type Submission {
  pub readonly machine: Sequencer,
  pub readonly settings: Settings,
  pub readonly pool: List<Sample> = [],
  pub readonly stage: Stage = :submitting,
  pub readonly remnant: Remnant? = none,  // of a plan that was canceled by a change of samples
}
  claim if @remnant is some(remnant) {
    @stage is :submitting and remnant.is_for(@pool, @settings, @machine)
  }
  claim @pool.size <= max_samples
  // A name on a sheet stands for just one sample.
  claim every i, first in @pool {
    every j, second in @pool { i == j or first.name != second.name }
  }
  // A plan is always for the settings and the samples as they stand.
  claim if @stage is :reviewed(plan) | :approved(plan) {
    plan.machine == @machine and plan.settings == @settings and plan.accounts_for(@pool)
  }
  // Samples that can all share one lane aren't split.
  claim if @stage is :reviewed(plan) | :approved(plan) {
    if plans.can_share_a_lane(@pool, @settings, @machine) { plan.lanes[0].members == @pool }
  }
  // Any change cancels the review and the approval.
  claim every method {
    if @settings != old @settings or @pool != old @pool { @stage is :submitting }
  }
  // Nothing else brings an approval back, not even undoing the change.
  claim every method except [approve] {
    if @stage is :approved(_) { identical(@stage, old @stage) }
  }

// What remains of the last plan's lanes. There are none until a review under these settings.
pub spec fn Submission.last_lanes(self) -> [Lane] {
  if @stage is :reviewed(plan) | :approved(plan) { return plan.lanes }
  if @remnant is some(remnant) { remnant.lanes } else { [] }
}

pub fn Submission.new(machine: Sequencer, settings: Settings) -> Submission {
  Submission { machine, settings }
}

pub fn Submission.position_of(self, name: Str) -> Size {
  @pool.find_where(sample => sample.name == name) else fail Refusal.unknown_sample
}

pub fn Submission.agree(edit self, settings: Settings) {
  claim @settings == settings and @pool == old @pool

  if settings == @settings { return }
  @settings = settings
  @stage = :submitting
  @remnant = none
}

pub fn Submission.add(edit self, take sample: Sample) {
  claim succeeds
    == (old @pool.size < max_samples
      and not (old @pool).any(other => other.name == old sample.name))
  claim if succeeds { @pool == old @pool + [old sample] } else { identical(self, old self) }

  if @pool.any(other => other.name == sample.name) { fail Refusal.duplicate_name }
  if @pool.size >= max_samples { fail Refusal.too_many_samples }
  @cancel_plan()
  if edit @remnant is some(remnant) { remnant.add(sample) }
  @pool.push(sample)
}

pub fn Submission.remove(edit self, name: Str) {
  claim every sample in old @pool { @pool.has(sample) == (sample.name != name) }
  claim if succeeds { lanes.lose_only(name, old @last_lanes(), @last_lanes()) }

  at = @position_of(name)
  @cancel_plan()
  sample = @pool.remove(at)
  if edit @remnant is some(remnant) { remnant.remove(sample) }
}

// The plan can no longer be approved, but the next review has to match what remains of it.
fn Submission.cancel_plan(edit self) {
  if @stage is :reviewed(plan) | :approved(plan) { @remnant = Remnant(plan) }
  @stage = :submitting
}

// Returns this submission with a plan. It doesn't edit in place, so that it can run on another
// core.
pub fn Submission.reviewed(self) -> Submission {
  claim result.settings == @settings and result.pool == @pool
  claim if @stage is :submitting { result.stage is :reviewed(_) } else { identical(result, self) }
  claim if result.stage is :reviewed(plan) | :approved(plan) { plan.does_as_well_as(@last_lanes()) }

  if @stage is not :submitting { return self }
  plan = match @remnant {
    some(remnant) => planner.divide_again(@pool, @settings, @machine, remnant)
    none => planner.divide(@pool, @settings, @machine)
  }

  Submission { ..self, stage: :reviewed(plan), remnant: none }
}

pub fn Submission.approve(edit self) {
  // What's approved is the plan that was reviewed.
  claim match old @stage {
    :submitting => fails and @stage is :submitting
    :reviewed(plan) | :approved(plan) => succeeds and identical(@stage, :approved(plan))
  }

  match @stage {
    :submitting => fail Refusal.not_reviewed
    :reviewed(plan) => @stage = :approved(plan)
    :approved(_) => {}
  }
}
