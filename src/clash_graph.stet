// Which samples of a pool clash, worked out once for all the searching.
import bitset { BitSet }
import ./samples { Sample }
import ./sequencer { Settings }

// For each sample, the others that it could be confused with, by their positions in the pool.
pub fn of(pool: [Sample], settings: Settings) -> List<BitSet> {
  var rows = List.filled(pool.size, List.filled(pool.size.ceil_div(64), u64(0)))
  for second in 0..pool.size {
    for first in 0..second {
      // There's no branch on the answer, which can be too hard to predict.
      bit = u64(samples.clash(pool[first], pool[second], settings))
      rows[second][first / 64] |= bit << (first % 64)
      rows[first][second / 64] |= bit << (second % 64)
    }
  }

  var clashes = List<BitSet>()
  for words in take rows { clashes.push(BitSet.of_words(words)) }
  clashes
}
