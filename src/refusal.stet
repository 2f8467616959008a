// The reasons that a command can be refused. A refused command changes nothing.
import ./cuts { CutClash }
import ./samples { max_name_size }
import ./sequencer { Settings, max_reads, max_tag_length }

pub type Refusal =
  | unknown_command
  | line_too_long
  | usage(Text)
  | bad_settings
  | bad_name
  | bad_tag
  | bad_reads
  | counteroffer(Settings)
  | no_settings
  | duplicate_name
  | too_many_samples
  | unknown_sample
  | not_reviewed
  | not_approved
  | cut_clash(CutClash)
  | busy

// The reply's first word after ERR is for programs, and the rest explains it.
pub fn Refusal.reply(self) -> Text {
  claim result.starts_with("ERR ")

  explanation: Text = match self {
    :unknown_command => "unknown-command"
    :line_too_long => "line-too-long"
    :usage(form) => "usage {form}"
    :bad_settings => "bad-settings the tag length is a number from 1, and the mismatches from 0"
    :bad_name => "bad-name use up to {max_name_size} letters, digits, _ and -, but no - first"
    :bad_tag =>
      "bad-tag use up to {max_tag_length} of the letters A, C, G and T, as tag or tag+tag2"
    :bad_reads => "bad-reads use a whole number from 1 to {max_reads}"
    :counteroffer(offer) => "counteroffer {offer.terms()}"
    :no_settings => "no-settings send SETTINGS first"
    :duplicate_name => "duplicate-name"
    :too_many_samples => "too-many-samples"
    :unknown_sample => "unknown-sample"
    :not_reviewed => "not-reviewed send REVIEW first"
    :not_approved => "not-approved send REVIEW and then APPROVE"
    :cut_clash(clash) =>
      "cut-clash {clash.first} and {clash.second} could be confused once lane {clash.lane} is cut"
    :busy => "busy try again later"
  }

  "ERR {explanation}\n"
}
