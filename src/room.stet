// Decides whether there's memory to read more of what a caller has sent ahead.
//
// A caller gives no memory back until it has sent its whole batch, so unfinished batches could keep
// memory short for good. To prevent that, one caller at a time has a turn, and goes on regardless.
import runtime

// The most that one caller may send ahead, however much memory there is.
pub const max_ahead = 16 << 20

pub type Turns { holder: Int? = none, joined: Int = 0 }

pub shared port Room = Turns { join, take_turn, end_turn }

pub unique type Caller { pub readonly id: Int } cleanup Room.end_turn(id)

pub fn Turns.new() -> Turns { Turns {} }

pub fn Turns.join(edit self) -> Caller {
  @joined += 1
  Caller { id: @joined }
}

// Returns whether the caller now has the turn.
pub fn Turns.take_turn(edit self, id: Int) -> Bool {
  if @holder is none { @holder = id }
  @holder == id
}

pub fn Turns.end_turn(edit self, id: Int) {
  if @holder == id { @holder = none }
}

// Returns whether to read more from a caller that's `ahead` by that many bytes. This takes the turn
// if it's needed and free.
pub fn Caller.find_room(self, ahead: Int) -> Bool {
  limit = runtime.read(:memory_limit) else return true
  if runtime.read(:memory) is some(used) and used < limit / 2 { return true }

  ahead < limit / 16 and Room.take_turn(@id)
}
