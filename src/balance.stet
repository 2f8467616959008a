// Brings lanes within capacity, by exchanging samples between two of them at a time.
import random
import ./arrangements { Arrangement }
import ./efforts

// More tries even out two lanes better, but leave less effort for other pairs. Changing this
// changes plans.
const tries_per_chain = 8

// Samples of two lanes that are linked by clashes, and so can only change lanes all together.
// `shift` is how many reads that would take from the first lane to the second.
type Chain { members: List<Size>, shift: Int, is_exchanged: Bool = false }

// Whenever it stalls, and once the effort is all spent, it takes an overfull lane's largest sample
// out instead.
pub fn relieve(edit trial: Arrangement, effort: Int, edit rng: random.Rng) {
  lanes = List.filled_by(trial.machine.lanes, lane => lane)
  end = trial.effort + effort
  var last_gain = trial.effort
  while rng.choice(lanes.filter(lane => trial.room[lane] < 0)) is some(overfull) {
    trial.effort += lanes.size
    if lanes.size == 1 or trial.effort >= min(end, last_gain + efforts.for_stalling(effort)) {
      largest = trial.members[overfull].list().max_by(at => (trial.pool[at].reads, at))
      trial.move(largest else panic("an overfull lane has a member"), none)
      last_gain = trial.effort
      continue
    }

    // A lane with room is likelier to help, but any other may pass the excess on.
    others = rng.sample(lanes.filter(lane => lane != overfull), min(2, lanes.size - 1))
    other = others.max_by(lane => trial.room[lane]) else panic("there's another lane")
    if even_out(edit trial, overfull, other, edit rng) { last_gain = trial.effort }
  }
}

// Returns whether the two lanes are now less over capacity. They're never left more so.
fn even_out(edit trial: Arrangement, first: Size, second: Size, edit rng: random.Rng) -> Bool {
  var chains = chains_of(trial, first, second)
  shift = choose_exchanges(edit chains, trial.room[second] - trial.room[first], edit rng)
  trial.effort += chains.sum(chain => chain.members.size) * efforts.per_set(trial.pool.size)
  trial.effort += chains.size * tries_per_chain * efforts.per_exchange_try

  before = excess(trial.room[first], trial.room[second])
  after = excess(trial.room[first] + shift, trial.room[second] - shift)
  if after > before { return false }
  for chain in chains {
    if not chain.is_exchanged { continue }
    for at in chain.members {
      trial.move(at, if trial.division[at] == first { second } else { first })
    }
  }

  after < before
}

fn excess(first_room: Int, second_room: Int) -> Int { max(-first_room, 0) + max(-second_room, 0) }

fn chains_of(trial: Arrangement, first: Size, second: Size) -> List<Chain> {
  var unchained = copy trial.members[first], chains = List<Chain>()
  unchained.add_all(trial.members[second])
  while unchained.first_from(0) is some(start) {
    unchained.remove(start)
    var chain = Chain { members: [start], shift: 0 }, done = 0
    while done < chain.members.size {
      at = chain.members[done]
      done += 1
      chain.shift += trial.pool[at].reads * if trial.division[at] == first { 1 } else { -1 }
      if not trial.clashes[at].has_any(unchained) { continue }
      var linked = copy trial.clashes[at]
      linked.retain_all(unchained)
      unchained.remove_all(linked)
      chain.members.extend(linked.list())
    }

    chains.push(chain)
  }

  chains
}

// Marks chains whose shifts add up to about half of `gap`, and returns their sum. It tries one or
// two at a time, and keeps the first try even if it's worse, to get out of a dead end.
fn choose_exchanges(edit chains: [Chain], gap: Int, edit rng: random.Rng) -> Int {
  var shift = 0
  for attempt in 0..tries_per_chain * chains.size {
    pair = [rng.below(chains.size), rng.below(chains.size)]
    picks = pair[..1 + rng.below(2)]
    var tried = shift
    for pick in picks { tried += chains[pick].toggle() }
    if attempt == 0 or (gap - 2 * tried).abs() < (gap - 2 * shift).abs() {
      shift = tried
    } else {
      for pick in picks { _ = chains[pick].toggle() }
    }
  }

  shift
}

// Returns the change in the reads that are shifted.
fn Chain.toggle(edit self) -> Int {
  @is_exchanged = not @is_exchanged
  if @is_exchanged { @shift } else { -@shift }
}
