// The claims on a dialogue start from a parsed command, so these check that it's what was typed.
import ./tags { Tag }

test "SETTINGS is read as it was written" (tag: TagProposal, tag2: TagProposal) {
  line = "SETTINGS {tag.length} {tag.mismatches}"
  expect parse(line) == :settings(Proposal { tag })
  expect parse("{line} {tag2.length} {tag2.mismatches}") == :settings(Proposal { tag, tag2 })
}

expect parse("SETTINGS{" 1".repeat(each(0, 1, 3, 5, 6))}") fails :usage(_)
expect parse("SETTINGS {each("0 0 8 1", "99 1 0 0", "8 1 8 -1", "8 1 x 1")}") fails :bad_settings

test "ADD is read as it was written" (number: Int, tag: Tag, reads: Reads) {
  name = "Liver_{number}"
  letters = tag.map(base => base.name).join("")
  command = Command.add(Sample { name, tag, reads })
  expect parse("ADD {name} {letters.upper_ascii()} {reads}") == command
  expect parse(" add\t{name}  {letters} {reads} ") == command
}

test "a second tag is read as it was written" (tag: Tag, tag2: Tag) {
  line = "ADD a {tags.spell(tag)}+{tags.spell(tag2)} 1"
  command = Command.add(Sample { name: "a", tag, tag2, reads: 1 })
  expect parse(line) == command
  expect parse(line.lower_ascii()) == command
}

test "each of two tags follows the rules for one" {
  long = "A".repeat(33)
  for word in [
    "ACGT+",
    "+ACGT",
    "+",
    "AC++GT",
    "AC+GT+AC",
    "ACGT+ACGN",
    "ACGN+ACGT",
    "ACGT+{long}",
    "{long}+ACGT",
  ] {
    expect parse("ADD a {word} 1") fails :bad_tag
  }
}

expect parse("Remove LiVer") == :remove("LiVer")
expect parse("Check LiVer") == :check("LiVer")
expect parse("SHEET") == :sheet(:agreed)
expect parse(each("SHEET even", "sheet EVEN", " Sheet\tEven ")) == :sheet(:even)
expect parse("SHEET {each("odd", "agreed", "eve", "evens", "even 6", "even even")}") fails :usage(_)

test "a command with a word too many is refused" {
  line =
    each("SETTINGS 8 1", "ADD a A 1", "REMOVE a", "CHECK a", "REVIEW", "APPROVE", "SHEET", "QUIT")
  expect parse(line) succeeds
  expect parse("{line} 000") fails :usage(_)
}

test "no name has a character that could break a sheet's row" {
  allowed = "ABCDEFGHIJKLMNOPQRSTUVWXYZabcdefghijklmnopqrstuvwxyz0123456789_-"
  for code in 0..256 {
    character = "{Char(u8(code))}"
    expect (Name.of("a{character}") is not none) == allowed.contains(character)
  }
}
