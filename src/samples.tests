import ./helpers { one_tag, sample_of, two_tags }

fn words_clash(first: Str, second: Str, settings: Settings) -> Bool {
  clash(sample_of("a", first, 1), sample_of("b", second, 1), settings)
}

test "either tag can set two samples apart, if it's read" {
  expect not words_clash("AAAA+CCCC", "AGGG+CCCC", two_tags(4, 1, 4, 1))
  expect not words_clash("AAAA+CCCC", "AAAA+CGGG", two_tags(4, 1, 4, 1))
  expect words_clash("AAAA+CCCC", "AAAA+CGGG", two_tags(4, 1, 3, 1))
  expect words_clash("AAAA+CCCC", "AAAA+CGGG", one_tag(4, 1))
}

test "each tag has its own tolerance, and differences aren't added across them" {
  expect words_clash("AAAA+CCCC", "AATT+CCGG", two_tags(4, 1, 4, 1))
  expect not words_clash("AAAA+CCCC", "AAAA+CCCG", two_tags(4, 1, 4, 0))
  expect words_clash("AAAA+CCCC", "AAAA+CCCG", two_tags(4, 0, 4, 1))
}

test "a sample with no second tag is set apart only by its first" {
  other = each("", "+CCCC")
  expect words_clash("AAAA", "AAAA{other}", two_tags(4, 0, 4, 0))
  expect not words_clash("AAAA", "AAAC{other}", two_tags(4, 0, 4, 0))
}
