// What a scientist submits.
import ./sequencer { Reads }
import ./tags { Tag }

pub const max_name_size = 64

pub type Name = Text where is_name(it)

pub data Sample { name: Name, tag: Tag, reads: Reads }

// Such a name needs no quoting in a sample sheet, and a spreadsheet can't take it for a formula.
fn is_name(text: Str) -> Bool {
  1 <= text.size <= max_name_size
    and text[0] != '-'
    and text.bytes.all(byte => byte.is_letter() or byte.is_digit() or byte is '-' | '_')
}
