// One scientist's settings and samples, and the rules for changing them.
import ./refusal { Refusal }
import ./samples { Sample }
import ./sequencer { Settings }

pub const max_samples = 4096

pub type Submission { pub readonly settings: Settings, pub readonly pool: List<Sample> = [] }
  claim @pool.size <= max_samples
  // A name on a sheet stands for just one sample.
  claim every i, first in @pool {
    every j, second in @pool { i == j or first.name != second.name }
  }

pub fn Submission.new(settings: Settings) -> Submission { Submission { settings } }

pub fn Submission.position_of(self, name: Str) -> Size {
  @pool.find_where(sample => sample.name == name) else fail Refusal.unknown_sample
}

pub fn Submission.agree(edit self, settings: Settings) {
  claim @settings == settings and @pool == old @pool

  @settings = settings
}

pub fn Submission.add(edit self, take sample: Sample) {
  claim succeeds
    == (old @pool.size < max_samples
      and not (old @pool).any(other => other.name == old sample.name))
  claim if succeeds { @pool == old @pool + [old sample] } else { identical(self, old self) }

  if @pool.any(other => other.name == sample.name) { fail Refusal.duplicate_name }
  if @pool.size >= max_samples { fail Refusal.too_many_samples }
  @pool.push(sample)
}

pub fn Submission.remove(edit self, name: Str) { _ = @pool.remove(@position_of(name)) }
