// What a scientist submits, and when two samples could be confused.
import ./sequencer { Reads, Sequencer, Settings }
import ./tags { Base, Tag, TagOrEmpty }

pub const max_name_size = 64

pub type Name = Text where is_name(it)

// A command has `tag2` as its kit prints it. From the pool on, it's as the machine reads it.
pub data Sample { name: Name, tag: Tag, tag2: TagOrEmpty = [], reads: Reads }

// The first tag is never turned. Neither is cut here, since the settings may change.
pub fn Sample.as_read_by(self, machine: Sequencer) -> Sample {
  claim result.name == @name and result.tag == @tag and result.reads == @reads
  claim result.tag2 == tags.as_read(@tag2, machine.tag2_direction)

  Sample { ..self, tag2: tags.as_read(@tag2, machine.tag2_direction) }
}

// Such a name needs no quoting in a sample sheet, and a spreadsheet can't take it for a formula.
fn is_name(text: Str) -> Bool {
  1 <= text.size <= max_name_size
    and text[0] != '-'
    and text.bytes.all(byte => byte.is_letter() or byte.is_digit() or byte is '-' | '_')
}

// ## The rule, in terms of reads

// The letters that the machine reports for each tag. `tag2` means nothing unless it's read.
pub data Read { tag: List<Base>, tag2: List<Base> }

// Each part has to be within its own tolerance, so misread letters aren't added across parts.
pub spec fn Read.fits(self, tag: [Base], tag2: [Base], settings: Settings) -> Bool {
  tags.is_within_tolerance(@tag, tag, settings.tag)
    and (settings.tag2 is not some(settings2) or tags.is_within_tolerance(@tag2, tag2, settings2))
}

pub spec fn Read.fits_both(self, first: Sample, second: Sample, settings: Settings) -> Bool {
  @fits(first.tag, first.tag2, settings) and @fits(second.tag, second.tag2, settings)
}

// ## The same rule, in terms of two samples

pub spec fn are_apart(first: Sample, second: Sample, settings: Settings) -> Bool {
  tags.are_apart(first.tag, second.tag, settings.tag)
    or (settings.tag2 is some(settings2) and tags.are_apart(first.tag2, second.tag2, settings2))
}

// Whether some read fits both samples. If so, `ambiguous_read` finds one, and if not,
// `no_read_fits_both` shows that there's none.
pub fn clash(first: Sample, second: Sample, settings: Settings) -> Bool {
  claim result == not are_apart(first, second, settings)

  // With one tag, there's no branch on its answer, which can be too hard to predict.
  first_tags_clash = tags.clash(first.tag, second.tag, settings.tag)
  settings2 = settings.tag2 else return first_tags_clash
  first_tags_clash and tags.clash(first.tag2, second.tag2, settings2)
}

pub fn ambiguous_read(first: Sample, second: Sample, settings: Settings) -> Read {
  claim if clash(first, second, settings) { result.fits_both(first, second, settings) }

  tag = tags.ambiguous_read(first.tag, second.tag, settings.tag)
  settings2 = settings.tag2 else return Read { tag, tag2: [] }
  Read { tag, tag2: tags.ambiguous_read(first.tag2, second.tag2, settings2) }
}

pub proof fn no_read_fits_both(first: Sample, second: Sample, settings: Settings, letters: Read) {
  require are_apart(first, second, settings)
  claim not letters.fits_both(first, second, settings)

  if tags.are_apart(first.tag, second.tag, settings.tag) {
    tags.no_read_is_ambiguous(first.tag, second.tag, settings.tag)
  } else if settings.tag2 is some(settings2) {
    tags.no_read_is_ambiguous(first.tag2, second.tag2, settings2)
  }
}

pub proof fn reading_tag2_makes_no_new_clash(first: Sample, second: Sample, settings: Settings) {
  claim if clash(first, second, settings) { clash(first, second, Settings { tag: settings.tag }) }
}
