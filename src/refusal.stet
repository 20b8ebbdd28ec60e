// Why a request is refused. The cases are in the order of SPEC.md's "Failures".
pub type Refusal =
  | line_too_long
  | missing
  | malformed
  | unknown_command
  | exists
  | no_meeting
  | no_entry
  | duplicate
  | full

pub fn Refusal.code(self) -> Text {
  match self {
    :line_too_long => "LINE_TOO_LONG"
    :missing => "MISSING"
    :malformed => "MALFORMED"
    :unknown_command => "UNKNOWN_COMMAND"
    :exists => "EXISTS"
    :no_meeting => "NO_MEETING"
    :no_entry => "NO_ENTRY"
    :duplicate => "DUPLICATE"
    :full => "FULL"
  }
}
