test "every pair is counted, even when only some are listed" {
  pool = List.filled_by(4, i => Sample { name: "s{i}", tag: [:a, :c], reads: 1 })
  settings = Settings { tag_length: 2, mismatches: 0 }
  expect find(pool, settings, none, 2) == Findings { total: 6, listed: [(0, 1), (0, 2)] }
  expect find(pool, settings, 2, 3) == Findings { total: 3, listed: [(0, 2), (1, 2), (2, 3)] }
}
