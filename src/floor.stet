// The stack of pending items (R3), and their questions (R8).
import ./names { Name }

pub data Motion { id: Int, mover: Name, wording: List<Text> }

pub type Floor = idle | main(Motion) | adjourned

pub fn Floor.state_name(self) -> Str {
  match self {
    :idle => "IDLE"
    :main(_) => "MAIN"
    :adjourned => "ADJOURNED"
  }
}

// The main motion's id is first, and the top item's is last.
pub fn Floor.pending_ids(self) -> List<Int> {
  match self {
    :idle | :adjourned => []
    :main(motion) => [motion.id]
  }
}

pub fn Floor.top_mover(self) -> Name {
  match self {
    :idle | :adjourned => panic("no item is pending")
    :main(motion) => motion.mover
  }
}

// Returns an item's question as it stands now, or none if the item isn't pending.
pub fn Floor.question(self, id: Int) -> Text? {
  match self {
    :main(motion) if id == motion.id => motion.question()
    else => none
  }
}

pub fn Motion.question(self) -> Text { @wording.join(" ") }

// Returns the floor without its top item, and with no wording changed.
pub fn Floor.popped(self) -> Floor {
  match self {
    :idle | :adjourned => panic("no item is pending")
    :main(_) => :idle
  }
}
