// Why a request is refused. The cases are in the order of SPEC.md's "Failures".
pub type Refusal =
  | line_too_long
  | missing
  | malformed
  | unknown_command
  | exists
  | no_meeting
  | adjourned
  | stale(latest: Int)
  | no_item
  | no_entry
  | not_tabled
  | not_pending
  | amendment_pending(top: Int)
  | not_main
  | still_open
  | floor_busy
  | too_deep
  | not_member
  | duplicate
  | not_mover
  | no_quorum
  | too_long
  | range
  | no_change
  | empty
  | full

pub fn Refusal.code(self) -> Text {
  match self {
    :line_too_long => "LINE_TOO_LONG"
    :missing => "MISSING"
    :malformed => "MALFORMED"
    :unknown_command => "UNKNOWN_COMMAND"
    :exists => "EXISTS"
    :no_meeting => "NO_MEETING"
    :adjourned => "ADJOURNED"
    :stale(latest) => "STALE {latest}"
    :no_item => "NO_ITEM"
    :no_entry => "NO_ENTRY"
    :not_tabled => "NOT_TABLED"
    :not_pending => "NOT_PENDING"
    :amendment_pending(top) => "AMENDMENT_PENDING {top}"
    :not_main => "NOT_MAIN"
    :still_open => "STILL_OPEN"
    :floor_busy => "FLOOR_BUSY"
    :too_deep => "TOO_DEEP"
    :not_member => "NOT_MEMBER"
    :duplicate => "DUPLICATE"
    :not_mover => "NOT_MOVER"
    :no_quorum => "NO_QUORUM"
    :too_long => "TOO_LONG"
    :range => "RANGE"
    :no_change => "NO_CHANGE"
    :empty => "EMPTY"
    :full => "FULL"
  }
}
