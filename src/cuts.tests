import ./helpers { machine_with, pool_of, sample_of, two_tags }

// Whether an even cut confuses any of these, which share a lane at the agreed lengths.
fn is_confused(tag_words: Str) -> Bool {
  pool = tag_words.words().map(word => sample_of(word.replace("+", "-"), word, 1))
  plan = plans.first_fit(pool, two_tags(8, 1, 4, 0), machine_with(1, 10))
  expect plan.returned.is_empty()
  find_clash(plan) is not none
}

test is_confused {
  ""                                    => false
  "A"                                   => false
  "AAAAAAAA AAAAACCC"                   => false
  "AAAAAAAA AAAAACCC GGGGGG"            => true
  "AAAAAAAA AAAACCCC GGGGGG"            => true
  "AAAAAAAA AAACCCCC GGGGGG"            => false
  "AAAAAAAA+AA AAAAACCC+AC GGGGGG+AA"   => false
  "AAAAAAAA+AAA AAAAACCC+AAC GGGGGG+AA" => true
  "AAAA+AAAA AAAA+CCCC GGGG"            => true
  "AAAA+AAAA AAAA+CCCC GGGG+A"          => false
  "AAAA+AAAA CCCC+AAAA G+CCCC"          => true
}

test "a clash is found in any lane, and other lanes and returned samples don't cause one" {
  near = ["a AAAAAAAA 1", "b AAAAACCC 1"]
  settings = helpers.one_tag(8, 1)
  apart = pool_of([near[0], near[1], "c GGGG 10", "d TTTT 11"])
  expect find_clash(plans.first_fit(apart, settings, machine_with(2, 10))) is none

  together = pool_of(["c GGGG 10", near[0], "d TTTT 1", near[1]])
  expect find_clash(plans.first_fit(together, settings, machine_with(2, 10)))
    == CutClash { lane: 2, first: "a", second: "b" }
}
