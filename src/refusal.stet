// Why a request is refused. The cases are in the order of SPEC.md's "Failures".
pub type Refusal = line_too_long | missing | malformed | unknown_command | exists | duplicate | full

pub table Refusal.code(self) -> Text {
  :line_too_long   => "LINE_TOO_LONG"
  :missing         => "MISSING"
  :malformed       => "MALFORMED"
  :unknown_command => "UNKNOWN_COMMAND"
  :exists          => "EXISTS"
  :duplicate       => "DUPLICATE"
  :full            => "FULL"
}
