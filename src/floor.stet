// The stack of pending items (R3), how amendments apply (R6 and R7), and their questions (R8).
import ./names { Name }
import ./procedure { is_question, stack }
import ./refusal { Refusal }
import ./wording { Edit }

pub data Motion { id: Int, mover: Name, wording: List<Text> }

// An Edit of the item below it, with an id and a mover. The edit's fields are spelled out because
// saved meetings hold them so.
pub data Amendment { id: Int, mover: Name, start: Int, count: Size, wording: List<Text> }

pub fn Amendment.new(id: Int, mover: Name, proposed: Edit) -> Amendment {
  Amendment { id, mover, start: proposed.start, count: proposed.count, wording: proposed.words }
}

fn Amendment.as_edit(self) -> Edit { Edit { start: @start, count: @count, words: @wording } }

pub type Floor =
  | idle
  | main(Motion)
  | primary(Motion, Amendment)
  | secondary(Motion, Amendment, Amendment)
  | adjourned

// The stack as it stood when its main motion was tabled (R15).
pub type TabledFloor = Floor where it is not :idle | :adjourned and it.is_sound(Int.max_value())

// Ids rise up the stack, and each amendment's range is within its target. The main motion has
// words, and still will whichever of the amendments carry. Meeting claims this of every floor that
// it holds.
pub fn Floor.is_sound(self, newest_id: Int) -> Bool {
  match self {
    :idle | :adjourned => true
    :main(motion) => motion.id <= newest_id and motion.wording.size > 0
    :primary(motion, primary) => motion.id < primary.id <= newest_id and primary.suits(motion)
    :secondary(motion, primary, secondary) => motion.id < primary.id < secondary.id <= newest_id
      and primary.suits(motion)
      and secondary.fits(primary.wording)
      and motion.wording.size + primary.growth() + secondary.growth() > 0
  }
}

fn Amendment.suits(self, motion: Motion) -> Bool {
  @fits(motion.wording) and motion.wording.size > 0 and motion.wording.size + @growth() > 0
}

fn Amendment.fits(self, target: [Text]) -> Bool { 1 <= @start <= target.size + 1 - @count }

// How many words longer this would make its target.
fn Amendment.growth(self) -> Int { @wording.size - @count }

// ## Reading the floor

pub fn Floor.state_name(self) -> Str {
  match self {
    :idle => "IDLE"
    :main(_) => "MAIN"
    :primary(..) => "PRIMARY"
    :secondary(..) => "SECONDARY"
    :adjourned => "ADJOURNED"
  }
}

// The main motion's id is first, and the top item's is last.
pub fn Floor.pending_ids(self) -> List<Int> {
  match self {
    :idle | :adjourned => []
    :main(motion) => [motion.id]
    :primary(motion, primary) => [motion.id, primary.id]
    :secondary(motion, primary, secondary) => [motion.id, primary.id, secondary.id]
  }
}

pub fn Floor.main_motion(self) -> read Motion {
  match self {
    :idle | :adjourned => panic("no item is pending")
    :main(motion) | :primary(motion, _) | :secondary(motion, _, _) => motion
  }
}

fn Floor.top_id(self) -> Int { @pending_ids().last() else panic("no item is pending") }

pub fn Floor.top_mover(self) -> Name {
  match self {
    :idle | :adjourned => panic("no item is pending")
    :main(motion) => motion.mover
    :primary(_, top) | :secondary(_, _, top) => top.mover
  }
}

// Returns an item's question as it stands now, or none if the item isn't pending.
pub fn Floor.question(self, id: Int) -> Text? {
  claim if stack(self).find_where(item => item.id == id) is some(at) {
    result is some(text) and is_question(text, stack(self), at)
  } else {
    result is none
  }

  match self {
    :main(motion) | :primary(motion, _) | :secondary(motion, _, _) if id == motion.id =>
      motion.question()
    :primary(motion, primary) | :secondary(motion, primary, _) if id == primary.id =>
      primary.question(motion.wording)
    :secondary(_, primary, secondary) if id == secondary.id => secondary.question(primary.wording)
    else => none
  }
}

pub fn Motion.question(self) -> Text { @wording.join(" ") }

fn Amendment.question(self, target: [Text]) -> Text { @as_edit().text(target) }

// ## Changing the floor

// Returns the floor with an amendment to its top item pushed, if that passes R7's trial.
pub fn Floor.pushed(self, amendment: Amendment) -> Floor {
  match self {
    :main(motion) => {
      _ = amendment.as_edit().try_on_motion(motion.wording)
      :primary(motion, amendment)
    }
    :primary(motion, primary) => {
      words = amendment.as_edit().try_on(primary.wording)
      _ = Edit { start: primary.start, count: primary.count, words }.try_on_motion(motion.wording)
      :secondary(motion, primary, amendment)
    }
    :idle | :secondary(..) | :adjourned => panic("nothing can be amended")
  }
}

// Returns the floor with its main motion corrected, if that passes the same trial. Each pending
// amendment is pushed again, so it has to pass its own trial on the new wording too (R19).
pub fn Floor.corrected(self, correction: Edit) -> Floor {
  before = @main_motion()
  var floor = Floor.main(Motion { ..before, wording: correction.try_on_motion(before.wording) })
  if self is :primary(_, primary) | :secondary(_, primary, _) {
    start = primary.start_after(correction) else fail Refusal.amendment_pending(@top_id())
    floor = floor.pushed(Amendment { ..primary, start })
  }

  if self is :secondary(_, _, secondary) { floor.pushed(secondary) } else { floor }
}

// Where the words that this names begin once its target is corrected, or none if the correction
// overlaps them. An insertion names no words, and stays in front of the word that it was to
// precede.
fn Amendment.start_after(self, correction: Edit) -> Int? {
  if correction.start + correction.count <= @start {
    @start + correction.words.size - correction.count
  } else if correction.start >= @start + @count {
    @start
  } else {
    none
  }
}

// Returns the floor without its top item, and with no wording changed.
pub fn Floor.popped(self) -> Floor {
  match self {
    :idle | :adjourned => panic("no item is pending")
    :main(_) => :idle
    :primary(motion, _) => :main(motion)
    :secondary(motion, primary, _) => :primary(motion, primary)
  }
}

// Returns the floor without its top item, which is applied to its target if it's an amendment.
pub fn Floor.carried(self) -> Floor {
  match self {
    :idle | :adjourned => panic("no item is pending")
    :main(_) => :idle
    :primary(motion, top) => :main(Motion { ..motion, wording: top.applied_to(motion.wording) })
    :secondary(motion, primary, top) =>
      :primary(motion, Amendment { ..primary, wording: top.applied_to(primary.wording) })
  }
}

// Returns the same items with new ids, which count up from the main motion's.
pub fn Floor.renumbered(self, id: Int) -> Floor {
  match self {
    :idle | :adjourned => panic("there are no items")
    :main(motion) => :main(Motion { ..motion, id })
    :primary(motion, primary) =>
      :primary(Motion { ..motion, id }, Amendment { ..primary, id: id + 1 })
    :secondary(motion, primary, secondary) => :secondary(
      Motion { ..motion, id },
      Amendment { ..primary, id: id + 1 },
      Amendment { ..secondary, id: id + 2 },
    )
  }
}

fn Amendment.applied_to(self, target: [Text]) -> List<Text> {
  @as_edit().applied_to(target) catch _ {
    panic("a pending amendment's range is always within its target")
  }
}
