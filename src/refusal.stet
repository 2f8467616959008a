// The reasons that a command can be refused. A refused command changes nothing.
import ./sequencer { Settings }

pub type Refusal =
  | unknown_command
  | line_too_long
  | usage(Text)
  | bad_settings
  | counteroffer(Settings)

// The reply's first word after ERR is for programs, and the rest explains it.
pub fn Refusal.reply(self) -> Text {
  explanation: Text = match self {
    :unknown_command => "unknown-command"
    :line_too_long => "line-too-long"
    :usage(form) => "usage {form}"
    :bad_settings => "bad-settings the tag length is a number from 1, and the mismatches from 0"
    :counteroffer(offer) =>
      "counteroffer tag-length={offer.tag_length} mismatches={offer.mismatches}"
  }

  "ERR {explanation}\n"
}
