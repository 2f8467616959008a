// Finds the pairs of samples in a pool whose tags could be confused.
import ./samples { Sample }
import ./sequencer { Settings, max_tag_length }
import ./tags { Tag }

// Each pair holds two positions in the pool, the earlier one first.
pub data Findings { total: Int = 0, listed: List<(Int, Int)> = [] }

pub type Cause = identical | similar | shortened

// Counts the pairs that clash, and lists up to `max_listed` of them. With `only`, it looks at just
// the pairs that include the sample at that position.
pub fn find(pool: [Sample], settings: Settings, only: Size?, max_listed: Size) -> Findings {
  claim result.listed.size == min(result.total, max_listed)
  claim every pair in result.listed { is_finding(pool, settings, only, pair.0, pair.1) }
  claim if result.total <= max_listed {
    every second in 0..pool.size {
      every first in 0..second {
        if is_finding(pool, settings, only, first, second) { result.listed.has((first, second)) }
      }
    }
  }

  var findings = Findings {}
  for second in 0..pool.size {
    invariant findings.total > max_listed or every later in 0..second {
      every earlier in 0..later {
        if is_finding(pool, settings, only, earlier, later) {
          findings.listed.has((earlier, later))
        }
      }
    }

    spec listed_before = findings.listed
    spec total_before = findings.total
    for first in 0..second {
      invariant findings.total >= total_before
      invariant every pair in listed_before { findings.listed.has(pair) }
      invariant findings.total > max_listed or every earlier in 0..first {
        if is_finding(pool, settings, only, earlier, second) {
          findings.listed.has((earlier, second))
        }
      }

      if only is some(wanted) and wanted != first and wanted != second { continue }
      if tags.clash(pool[first].tag, pool[second].tag, settings) {
        findings.total += 1
        if findings.listed.size < max_listed { findings.listed.push((first, second)) }
      }
    }
  }

  findings
}

spec fn is_finding(
  pool: [Sample],
  settings: Settings,
  only: Size?,
  first: Int,
  second: Int,
) -> Bool {
  0 <= first < second < pool.size
    and (if only is some(wanted) { wanted == first or wanted == second } else { true })
    and not tags.are_apart(pool[first].tag, pool[second].tag, settings)
}

// Why two tags clash. If they're `:shortened`, reading all of their letters would set them apart.
pub fn cause(first: Tag, second: Tag, settings: Settings) -> Cause {
  if first == second { return :identical }
  in_full = Settings { ..settings, tag_length: max_tag_length }
  if tags.clash(first, second, in_full) { :similar } else { :shortened }
}
