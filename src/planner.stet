// Chooses a plan for a pool. No one method suits every pool, so `divide` goes through several
// stages and keeps the best plan, or the earliest if there's a tie.
//
// A stage only proposes an order of the samples, or a division that's then put in order, and
// `first_fit` turns any order into a safe plan. So a mistake in the modules below could make a plan
// wasteful, but not unsafe.
//
//   search, spread and packing  each propose divisions, for one of the stages
//   balance and displace        are the steps by which packing mends and improves its division
//   arrangements                holds the division that those three work on
//   efforts                     limits how long search and packing go on
//   divisions and clash_graph   have the terms and the facts that the stages share
//
// `divide_again` has one more candidate, which isn't an order: the last plan's lanes, filled up.
import ./clash_graph
import ./divisions { Cost, Division }
import ./efforts
import ./packing
import ./plans { Plan, first_fit }
import ./remnants { Remnant }
import ./samples { Sample }
import ./search
import ./sequencer { Sequencer, Settings }
import ./spread

pub fn divide(pool: [Sample], settings: Settings, machine: Sequencer) -> Plan {
  claim result.settings == settings and result.machine == machine
  claim result.accounts_for(pool)
  claim if plans.can_share_a_lane(pool, settings, machine) { result.lanes[0].members == pool }

  // 1. The order submitted is the one that a scientist expects. If it puts the whole pool in one
  // lane, nothing can beat it.
  var best = first_fit(pool, settings, machine)
  if best.lanes[0].members.size == pool.size { return best }

  // 2. Largest first packs lanes tightly, and smallest first returns few when there isn't room for
  // all.
  try_order(edit best, pool.sorted_by(sample => -sample.reads))
  try_order(edit best, pool.sorted_by(sample => sample.reads))

  // 3. Those orders take no account of clashes. The search does, and it finds the best plan of a
  // small pool.
  clashes = clash_graph.of(pool, settings)
  try_division(edit best, pool, search.improve(pool, clashes, machine, cost_of(best)))

  // 4. Filling one lane at a time can use up the room that a later sample needs, when its tag has
  // left it only that lane, so this fills them evenly. The most samples that could fit may be too
  // tight to pack, so one fewer is tried as well.
  most = divisions.most_that_fit(pool, machine)
  for count in [most, most - 1] {
    if count > pool.size - best.returned.size {
      try_division(edit best, pool, spread.evenly(pool, count, settings, machine))
    }
  }

  // 5. In a larger pool, the search only had the effort to reconsider its last few choices, so an
  // early one stood however many samples it shut out. Packing chooses for the whole run at once.
  if pool.size > efforts.max_exhaustive_size {
    try_division(edit best, pool, packing.return_fewer(pool, clashes, machine, cost_of(best)))
    try_division(edit best, pool, packing.use_fewer_lanes(pool, clashes, machine, cost_of(best)))
  }

  best
}

// The stages can do worse on part of a pool than they did on the whole, so what remains of the last
// plan is a candidate too.
pub fn divide_again(pool: [Sample], settings: Settings, machine: Sequencer, last: Remnant) -> Plan {
  proved require last.is_for(pool, settings, machine)
  claim result.settings == settings and result.machine == machine
  claim result.accounts_for(pool)
  claim if plans.can_share_a_lane(pool, settings, machine) { result.lanes[0].members == pool }
  claim result.does_as_well_as(last.lanes)

  var best = divide(pool, settings, machine)
  keep_better(edit best, plans.fill_up(last.lanes, last.unplaced, settings, machine))
  best
}

fn try_division(edit best: Plan, pool: [Sample], proposal: Division?) {
  division = proposal else return
  try_order(edit best, in_lane_order(pool, division, best.machine))
}

fn try_order(edit best: Plan, order: [Sample]) {
  keep_better(edit best, first_fit(order, best.settings, best.machine))
}

fn keep_better(edit best: Plan, take candidate: Plan) {
  if cost_of(candidate) < cost_of(best) { best = candidate }
}

fn cost_of(plan: Plan) -> Cost {
  Cost { returned: plan.returned.size, lanes: plan.lanes_used() }
}

// In this order, `first_fit` puts each sample in its proposed lane or an earlier one, so the plan
// costs no more than the division.
fn in_lane_order(pool: [Sample], division: Division, machine: Sequencer) -> List<Sample> {
  claim is_permutation(result, pool)

  var lane_by_name = Map<Text, Int>()  // A submission's names are all different.
  for at, sample in pool {
    if division[at] is some(lane) { lane_by_name[sample.name] = lane }
  }

  // The samples to return come after the last lane's.
  pool.sorted_by(sample => lane_by_name.get(sample.name) else machine.lanes)
}
