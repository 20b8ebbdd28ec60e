// The entries in a meeting's minutes, and how they're written.
import ./names { Name }

pub type Entry =
  | opened(roll: List<Name>)
  | moved(id: Int, mover: Name, seconder: Name, question: Text)

pub fn Entry.text(self) -> Text {
  match self {
    :opened(roll) => "OPENED {list_text(roll)}"
    :moved(id, mover, seconder, question) => "MOVED {id} {mover} {seconder} {question}"
  }
}

// Writes a list as the protocol does.
pub fn list_text<T: Shown>(items: [T]) -> Text {
  if items.is_empty() { "-" } else { items.map(item => "{item}").join(",") }
}
