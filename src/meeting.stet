// One meeting, and the rules for changing it. Nothing here uses a port.
import server/store
import ./names { Name }
import ./refusal { Refusal }

const max_roll_size = 100

pub type Meeting {
  pub readonly roll: List<Name>,
  pub readonly latest: Int = 1,  // The number of the latest entry.
}

pub Meeting is store.Row

pub fn Meeting.open(roll: [Name]) -> Meeting {
  if names.has_repeat(roll) { fail Refusal.duplicate }
  if roll.size > max_roll_size { fail Refusal.full }
  Meeting { roll: copy roll }
}
