// Finds the pairs of samples in a pool whose tags could be confused.
import ./samples { Sample }
import ./sequencer { Settings, TagSettings, max_tag_length }
import ./tags { TagOrEmpty }

// Each pair holds two positions in the pool, the earlier one first.
pub data Findings { total: Int = 0, listed: List<(Int, Int)> = [] }

pub table Cause | word: Str {
  identical     | "identical"
  shortened     | "shortened"
  tag2_unread   | "tag2-unread"
  tag2_missing  | "tag2-missing"
  similar       | "similar"
}

// Counts the pairs that clash, and lists up to `max_listed` of them. With `only`, it looks at just
// the pairs that include the sample at that position.
pub fn find(pool: [Sample], settings: Settings, only: Size?, max_listed: Size) -> Findings {
  claim result.total == count_findings(pool, settings, only, pool.size)
  claim result.listed.size == min(result.total, max_listed)
  claim every pair in result.listed { is_finding(pool, settings, only, pair.0, pair.1) }
  claim if result.total <= max_listed {
    every second in 0..pool.size {
      every first in 0..second {
        if is_finding(pool, settings, only, first, second) { result.listed.has((first, second)) }
      }
    }
  }

  // No pair is listed twice.
  claim every j in 0..result.listed.size {
    every i in 0..j { result.listed[i] != result.listed[j] }
  }

  var findings = Findings {}
  for second in 0..pool.size {
    invariant findings.total == count_findings(pool, settings, only, second)
    invariant every pair in findings.listed { pair.1 < second }
    invariant findings.total > max_listed or every later in 0..second {
      every earlier in 0..later {
        if is_finding(pool, settings, only, earlier, later) {
          findings.listed.has((earlier, later))
        }
      }
    }

    spec listed_before = findings.listed
    spec total_before = findings.total
    (from, to) = earlier_partners(second, only)
    proof no_findings_past(pool, settings, only, second, to, second)
    for first in from..to {
      invariant findings.total
        == total_before
          + range_list(0, first).count(earlier => is_finding(pool, settings, only, earlier, second))
      invariant every pair in findings.listed {
        pair.1 < second or (pair.1 == second and pair.0 < first)
      }

      invariant every pair in listed_before { findings.listed.has(pair) }
      invariant findings.total > max_listed or every earlier in 0..first {
        if is_finding(pool, settings, only, earlier, second) {
          findings.listed.has((earlier, second))
        }
      }

      if samples.clash(pool[first], pool[second], settings) {
        findings.total += 1
        if findings.listed.size < max_listed { findings.listed.push((first, second)) }
      }
    }
  }

  findings
}

// The range of earlier positions that the sample at `second` has to be compared with.
fn earlier_partners(second: Size, only: Size?) -> (Size, Size) {
  match only {
    some(wanted) if wanted < second => (wanted, wanted + 1)
    some(wanted) if wanted > second => (0, 0)
    else => (0, second)
  }
}

spec fn is_finding(
  pool: [Sample],
  settings: Settings,
  only: Size?,
  first: Int,
  second: Int,
) -> Bool {
  0 <= first < second < pool.size
    and (if only is some(wanted) { wanted == first or wanted == second } else { true })
    and not samples.are_apart(pool[first], pool[second], settings)
}

proof fn no_findings_past(
  pool: [Sample],
  settings: Settings,
  only: Size?,
  second: Size,
  to: Size,
  end: Size,
) {
  require to <= end
    and every first in to..end { not is_finding(pool, settings, only, first, second) }
  claim range_list(0, end).count(first => is_finding(pool, settings, only, first, second))
    == range_list(0, to).count(first => is_finding(pool, settings, only, first, second))

  if end > to { no_findings_past(pool, settings, only, second, to, end - 1) }
}

// The number of findings among the pool's first `size` samples.
spec fn count_findings(pool: [Sample], settings: Settings, only: Size?, size: Int) -> Int {
  range_list(0, size).sum(second => {
    range_list(0, second).count(first => is_finding(pool, settings, only, first, second))
  })
}

// Why two samples clash. It's the first of the causes that applies.
pub fn cause(first: Sample, second: Sample, settings: Settings) -> Cause {
  spec in_whole_tag = tags.differences(first.tag, second.tag, first.tag.size)
  spec in_whole_tag2 = tags.differences(first.tag2, second.tag2, first.tag2.size)
  spec is_shortened = in_whole_tag > 2 * settings.tag.mismatches
    or (settings.tag2 is some(settings2) and in_whole_tag2 > 2 * settings2.mismatches)
  claim (result is :identical) == (first.tag == second.tag and first.tag2 == second.tag2)
  claim (result is :shortened) == is_shortened
  claim (result is :tag2_unread)
    == (not is_shortened and settings.tag2 is none and in_whole_tag2 > 2 * settings.tag.mismatches)
  claim (result is :tag2_missing)
    == (not is_shortened
      and settings.tag2 is not none
      and (first.tag2.size == 0) != (second.tag2.size == 0))

  // Shortening is only blamed if both samples have letters of the same tag that aren't read.
  claim if result is :shortened and not samples.are_apart(first, second, settings) {
    settings.tag.length < min(first.tag.size, second.tag.size)
      or (settings.tag2 is some(settings2)
        and settings2.length < min(first.tag2.size, second.tag2.size))
  }

  if first.tag == second.tag and first.tag2 == second.tag2 { return :identical }
  if are_apart_in_full(first.tag, second.tag, settings.tag) { return :shortened }
  match settings.tag2 {
    some(settings2) if are_apart_in_full(first.tag2, second.tag2, settings2) => :shortened
    none if are_apart_in_full(first.tag2, second.tag2, settings.tag) => :tag2_unread
    some(_) if first.tag2.is_empty() != second.tag2.is_empty() => :tag2_missing
    else => :similar
  }
}

// Whether reading all of two tags' letters would set them apart, even if this machine can't.
fn are_apart_in_full(first: TagOrEmpty, second: TagOrEmpty, settings: TagSettings) -> Bool {
  not tags.clash(first, second, TagSettings { ..settings, length: max_tag_length })
}
