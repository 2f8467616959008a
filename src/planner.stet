// Chooses a plan for a pool. What a search proposes is just an order of the samples, and
// `first_fit` turns any order into a safe plan.
import ./clash_graph
import ./packing
import ./plans { Plan, first_fit }
import ./remnants { Remnant }
import ./samples { Sample }
import ./search { Cost, Division }
import ./sequencer { Sequencer, Settings }
import ./spread

pub fn divide(pool: [Sample], settings: Settings, machine: Sequencer) -> Plan {
  claim result.settings == settings and result.machine == machine
  claim result.accounts_for(pool)
  claim if plans.can_share_a_lane(pool, settings, machine) { result.lanes[0].members == pool }

  var best = first_fit(pool, settings, machine)
  if best.lanes[0].members.size == pool.size { return best }

  // Largest first packs lanes tightly, and smallest first returns few when there isn't room for
  // all.
  keep_better(edit best, first_fit(pool.sorted_by(sample => -sample.reads), settings, machine))
  keep_better(edit best, first_fit(pool.sorted_by(sample => sample.reads), settings, machine))
  clashes = clash_graph.of(pool, settings)
  if search.improve(pool, clashes, machine, cost_of(best)) is some(division) {
    keep_better(edit best, first_fit(in_lane_order(pool, division, machine), settings, machine))
  }

  // The most that could fit may be too tight to pack, so one fewer is tried as well.
  most = spread.most_that_fit(pool, machine)
  for count in [most, most - 1] {
    if count <= pool.size - best.returned.size { break }
    division = spread.evenly(pool, count, settings, machine)
    keep_better(edit best, first_fit(in_lane_order(pool, division, machine), settings, machine))
  }

  // In a larger pool, the search only has the effort to reconsider its last few choices.
  if pool.size <= search.max_exhaustive_size { return best }
  if packing.return_fewer(pool, clashes, machine, cost_of(best)) is some(division) {
    keep_better(edit best, first_fit(in_lane_order(pool, division, machine), settings, machine))
  }

  if packing.use_fewer_lanes(pool, clashes, machine, cost_of(best)) is some(division) {
    keep_better(edit best, first_fit(in_lane_order(pool, division, machine), settings, machine))
  }

  best
}

// A search can do worse on part of a pool than it did on the whole, so the last plan is a candidate
// too.
pub fn divide_again(pool: [Sample], settings: Settings, machine: Sequencer, last: Remnant) -> Plan {
  proved require last.is_for(pool, settings, machine)
  claim result.settings == settings and result.machine == machine
  claim result.accounts_for(pool)
  claim if plans.can_share_a_lane(pool, settings, machine) { result.lanes[0].members == pool }
  claim result.does_as_well_as(last.lanes)

  var best = divide(pool, settings, machine)
  keep_better(edit best, plans.fill_up(last.lanes, last.unplaced, settings, machine))
  best
}

fn cost_of(plan: Plan) -> Cost {
  Cost { returned: plan.returned.size, lanes: plan.lanes_used() }
}

fn keep_better(edit best: Plan, take candidate: Plan) {
  if cost_of(candidate) < cost_of(best) { best = candidate }
}

// In this order, `first_fit` puts each sample in its proposed lane or an earlier one, so the plan
// costs no more than the division.
fn in_lane_order(pool: [Sample], division: Division, machine: Sequencer) -> List<Sample> {
  claim is_permutation(result, pool)

  var lane_by_name = Map<Text, Int>()  // A submission's names are all different.
  for at, sample in pool {
    if division[at] is some(lane) { lane_by_name[sample.name] = lane }
  }

  // The samples to return come after the last lane's.
  pool.sorted_by(sample => lane_by_name.get(sample.name) else machine.lanes)
}
