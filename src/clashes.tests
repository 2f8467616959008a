import ./helpers { one_tag, sample_of }

test "every pair is counted, even when only some are listed" {
  pool = List.filled_by(4, i => sample_of("s{i}", "AC", 1))
  settings = one_tag(2, 0)
  expect find(pool, settings, none, 2) == Findings { total: 6, listed: [(0, 1), (0, 2)] }
  expect find(pool, settings, 2, 3) == Findings { total: 3, listed: [(0, 2), (1, 2), (2, 3)] }
}

test "one sample's clashes are found without going through every pair" {
  // This pool has 45 billion pairs, which is far too many for a test's time limit.
  pool = List.filled(300_000, sample_of("s", "A", 1))
  settings = one_tag(1, 0)
  expect find(pool, settings, each(0, 150_000, 299_999), 0).total == 299_999
}
