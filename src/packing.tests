import ./clash_graph
import ./helpers { draw_pool, machine_with, one_tag }

// `first_fit` would make a bad division safe, and so hide the mistake as a poor plan.
test "packing leaves no clash and no overfull lane, and its counts are right" (seed: u32) {
  var rng = random.new(seed)
  settings = one_tag(4, rng.below(2))
  machine = machine_with(1 + rng.below(5), 100)
  max_reads = 1 + rng.below(120)
  size = rng.below(30)
  pool = draw_pool(edit rng, size, [2, 3, 4], max_reads)
  clashes = clash_graph.of(pool, settings)
  trial = pack(pool, clashes, machine)
  expect trial.placed == trial.division.count(lane => lane is not none)
  for lane in 0..machine.lanes {
    members = List.filled_by(pool.size, at => at).filter(at => trial.division[at] == lane)
    expect 0 <= trial.room[lane] == 100 - members.sum(at => pool[at].reads)
    expect not members.any(at => members.any(other => clashes[at].has(other)))
  }
}
