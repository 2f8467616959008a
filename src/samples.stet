// What a scientist submits, and when two samples could be confused.
import ./sequencer { Reads, Settings }
import ./tags { Tag, TagOrEmpty }

pub const max_name_size = 64

pub type Name = Text where is_name(it)

pub data Sample { name: Name, tag: Tag, tag2: TagOrEmpty = [], reads: Reads }

// Such a name needs no quoting in a sample sheet, and a spreadsheet can't take it for a formula.
fn is_name(text: Str) -> Bool {
  1 <= text.size <= max_name_size
    and text[0] != '-'
    and text.bytes.all(byte => byte.is_letter() or byte.is_digit() or byte is '-' | '_')
}

pub spec fn are_apart(first: Sample, second: Sample, settings: Settings) -> Bool {
  tags.are_apart(first.tag, second.tag, settings.tag)
}

// Whether some read could be taken for either sample.
pub fn clash(first: Sample, second: Sample, settings: Settings) -> Bool {
  claim result == not are_apart(first, second, settings)

  tags.clash(first.tag, second.tag, settings.tag)
}
