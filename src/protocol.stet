// Parses a line into a command. Every value's range is checked here, where it comes in.
import ./cuts { Cut }
import ./refusal { Refusal }
import ./samples { Name, Sample }
import ./sequencer { Proposal, Reads, TagProposal }
import ./tags

pub type Command =
  | settings(Proposal)
  | add(Sample)
  | remove(name: Text)
  | check(name: Text?)
  | review
  | approve
  | sheet(Cut)
  | quit

// Each command's first word, and what follows it.
table Verb | arguments: Str {
  settings | "tag-length mismatches [tag2-length mismatches2]"
  add      | "name tag[+tag2] reads"
  remove   | "name"
  check    | "[name]"
  review   | ""
  approve  | ""
  sheet    | "[even]"
  quit     | ""
}

fn Verb.usage(self) -> Text { "{@name.upper_ascii()} {@arguments}".trim() }

pub fn parse(line: [u8]) -> Command {
  text = line.utf8_lossy()
  words = text.words().list()
  first = words.first() else fail Refusal.unknown_command
  verb = Verb.from_name(first.lower_ascii()) else fail Refusal.unknown_command
  match (verb, words[1..]) {
    (:settings, [length, mismatches]) => :settings(Proposal { tag: parse_pair(length, mismatches) })
    (:settings, [length, mismatches, length2, mismatches2]) => :settings(Proposal {
      tag: parse_pair(length, mismatches),
      tag2: parse_pair(length2, mismatches2),
    })
    (:add, [name, tag_word, reads]) => :add(parse_sample(name, tag_word, reads))
    (:remove, [name]) => :remove(name)
    (:check, []) => :check(none)
    (:check, [name]) => :check(name)
    (:review, []) => :review
    (:approve, []) => :approve
    (:sheet, []) => :sheet(:agreed)
    (:sheet, [word]) if word.equals_no_case_ascii("even") => :sheet(:even)
    (:quit, []) => :quit
    else => fail Refusal.usage(verb.usage())
  }
}

fn parse_pair(length_word: Str, mismatches_word: Str) -> TagProposal {
  length = length_word.to_int() else fail Refusal.bad_settings
  mismatches = mismatches_word.to_int() else fail Refusal.bad_settings
  if length < 1 or mismatches < 0 { fail Refusal.bad_settings }
  TagProposal { length, mismatches }
}

fn parse_sample(name: Str, tag_word: Str, reads: Str) -> Sample {
  (tag, tag2) = tag_word.cut('+')
  Sample {
    name: Name.of(name) else fail Refusal.bad_name,
    tag: tags.parse(tag) else fail Refusal.bad_tag,
    tag2: if tag2 is some(word) { tags.parse(word) else fail Refusal.bad_tag } else { [] },
    reads: parse_reads(reads) else fail Refusal.bad_reads,
  }
}

fn parse_reads(word: Str) -> Reads? { Reads.of(try word.to_int()) }
