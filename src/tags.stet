// Tags, and when two of them could be confused.
import ./sequencer { Direction, TagLength, TagSettings, max_tag_length }

pub table Base | letter: Str {
  a            | "A"
  c            | "C"
  g            | "G"
  t            | "T"
}

pub type Tag = List<Base> where 1 <= it.size <= max_tag_length

// A missing tag has no letters. Like any short tag, it may then be followed by anything.
pub type TagOrEmpty = List<Base> where it.size <= max_tag_length

pub fn parse(word: Str) -> Tag? {
  var bases = List<Base>()
  for letter in word.lower_ascii().chars { bases.push(try Base.from_name("{letter}")) }
  Tag.of(bases)
}

pub spec fn spelling(bases: [Base]) -> [u8] { bases.flat_map(base => base.letter.bytes) }

pub fn spell(bases: [Base]) -> Text {
  claim result == spelling(bases)

  bases.map(base => base.letter).join("")
}

// The letter that's opposite this one, on the other strand.
table complement(base: Base) -> Base {
  :a => :t
  :c => :g
  :g => :c
  :t => :a
}

// The whole of a tag, as it's read in that direction.
pub fn as_read(tag: TagOrEmpty, direction: Direction) -> TagOrEmpty {
  claim result.size == tag.size
  claim match direction {
    :forward => result == tag
    :reverse => every at in 0..tag.size {
      (result[at], tag[tag.size - 1 - at]) is (:a, :t) | (:t, :a) | (:c, :g) | (:g, :c)
    }
  }

  match direction {
    :forward => tag
    :reverse => tag.reversed().map(base => complement(base))
  }
}

// So comparing two tags as they're read says whether they were submitted as equal.
pub proof fn only_equal_tags_read_alike(
  first: TagOrEmpty,
  second: TagOrEmpty,
  direction: Direction,
) {
  claim (as_read(first, direction) == as_read(second, direction)) == (first == second)
}

// ## The rule, in terms of reads

// In how many of the first `length` places two sequences differ. Nobody knows what follows a
// sequence's end, so a place past it is never counted on to differ.
pub spec fn differences(first: [Base], second: [Base], length: Int) -> Int {
  claim 0 <= result <= max(length, 0)

  if length <= 0 { return 0 }
  at = length - 1
  differs = at < first.size and at < second.size and first[at] != second[at]
  differences(first, second, at) + Int(differs)
}

// Whether the machine could report `letters` for a sample with this tag, within the tolerance.
pub spec fn is_within_tolerance(letters: [Base], tag: [Base], settings: TagSettings) -> Bool {
  letters.size == settings.length
    and differences(letters, tag, settings.length) <= settings.mismatches
}

pub spec fn is_ambiguous(
  letters: [Base],
  first: [Base],
  second: [Base],
  settings: TagSettings,
) -> Bool {
  is_within_tolerance(letters, first, settings) and is_within_tolerance(letters, second, settings)
}

// ## The same rule, in terms of two tags

pub spec fn are_apart(first: [Base], second: [Base], settings: TagSettings) -> Bool {
  differences(first, second, settings.length) > 2 * settings.mismatches
}

pub fn distance(first: TagOrEmpty, second: TagOrEmpty, length: TagLength) -> Size {
  claim result == differences(first, second, length)

  var total = 0
  for at in 0..min(length, min(first.size, second.size)) { total += Int(first[at] != second[at]) }
  total
}

// Whether some read could be taken for either tag. If so, `ambiguous_read` finds one, and if not,
// `no_read_is_ambiguous` shows that there's none.
pub fn clash(first: TagOrEmpty, second: TagOrEmpty, settings: TagSettings) -> Bool {
  claim result == not are_apart(first, second, settings)

  distance(first, second, settings.length) <= 2 * settings.mismatches
}

pub proof fn no_read_is_ambiguous(first: [Base], second: [Base], settings: TagSettings) {
  require are_apart(first, second, settings)
  claim every letters: List<Base> { not is_ambiguous(letters, first, second, settings) } by {
    triangle_inequality(letters, first, second, settings.length)
  }
}

proof fn triangle_inequality(letters: [Base], first: [Base], second: [Base], length: Int) {
  claim if length <= letters.size {
    differences(first, second, length)
      <= differences(letters, first, length) + differences(letters, second, length)
  }
}

// Returns a read that's halfway between two tags, by following each in turn where they differ.
pub fn ambiguous_read(first: TagOrEmpty, second: TagOrEmpty, settings: TagSettings) -> List<Base> {
  claim if clash(first, second, settings) { is_ambiguous(result, first, second, settings) }

  var letters = List<Base>(), follows_second = false
  for at in 0..settings.length {
    invariant letters.size == at
    invariant differences(letters, second, at)
      == differences(letters, first, at) + Int(follows_second)
    invariant differences(letters, first, at) + differences(letters, second, at)
      == differences(first, second, at)

    spec before = letters
    if at < first.size and at < second.size and first[at] != second[at] {
      letters.push(if follows_second { second[at] } else { first[at] })
      follows_second = not follows_second
    } else {
      letters.push(first.get(at) else second.get(at) else :a)  // Past both, any letter will do.
    }

    // The new letter leaves the earlier differences from both tags as they were.
    proof later_letters_are_ignored(before, letters[at], first, at)
    proof later_letters_are_ignored(before, letters[at], second, at)
  }

  letters
}

proof fn later_letters_are_ignored(letters: [Base], next: Base, tag: [Base], length: Int) {
  require length <= letters.size
  claim differences(letters + [next], tag, length) == differences(letters, tag, length)
}
