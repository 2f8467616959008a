import /test/support/kit
import ./helpers { tag_of }

fn words_clash(first: Str, second: Str, length: TagLength, mismatches: Size) -> Bool {
  clash(tag_of(first), tag_of(second), TagSettings { length, mismatches })
}

expect spell(tag_of("acGT")) == "ACGT"
expect tag_of("A".repeat(32)).size == 32
expect parse(each("", "ACGN", "ACGU", "AC-GT", "ÄCGT")) is none
expect parse("A".repeat(33)) is none

expect spell(as_read(tag_of("AACCGT"), :forward)) == "AACCGT"
expect spell(as_read(tag_of("AACCGT"), :reverse)) == "ACGGTT"
expect as_read([], :reverse).is_empty()

test "tags have to differ in more than twice the tolerated letters" {
  expect words_clash("AAAAAA", "AAAAAA", 6, 0)
  expect not words_clash("AAAAAA", "AAAAAC", 6, 0)
  expect words_clash("AAAAAA", "AAAACC", 6, 1)
  expect not words_clash("AAAAAA", "AAACCC", 6, 1)
}

test "letters that aren't read don't set tags apart" {
  expect not words_clash("AAAAAAAA", "AAAAACCC", 8, 1)
  expect words_clash("AAAAAAAA", "AAAAACCC", 7, 1)
}

test "a short tag may be followed by anything" {
  expect words_clash("ACGT", "ACGTCCCC", 8, 0)
  expect not words_clash("ACGT", "TGCTCCCC", 8, 1)
}

fn could_be_read_as(word: Str, letters: Str, mismatches: Int) -> Bool {
  var misread = 0
  for at in 0..min(word.size, letters.size) { misread += Int(word[at] != letters[at]) }
  misread <= mismatches
}

test "short tags clash exactly when trying every read finds one that fits both" {
  settings = TagSettings { length: 3, mismatches: each(0, 1) }
  reads = kit.all_tags(3)
  words = [1, 2, 3, 4].flat_map(size => kit.all_tags(size))
  for first in words {
    near_first = reads.filter(letters => could_be_read_as(first, letters, settings.mismatches))
    for second in words {
      near_both =
        near_first.filter(letters => could_be_read_as(second, letters, settings.mismatches))
      expect clash(tag_of(first), tag_of(second), settings) == not near_both.is_empty()
      if not near_both.is_empty() {
        expect near_both.has(spell(ambiguous_read(tag_of(first), tag_of(second), settings)))
      }
    }
  }
}
