// SPEC.md's rules, restated for the claims to use. They see the floor as a plain stack, and call
// none of the server's code, so that a slip there can't change them too.
import ./floor { Amendment, Floor, Motion }
import ./names { Name }

// ## The stack (R3)

// A main motion's start and count are 0.
pub spec data Item { id: Int, mover: Name, start: Int, count: Int, words: List<Text> }

// The pending items, with the main motion first.
pub spec fn stack(floor: Floor) -> [Item] {
  match floor {
    :idle | :adjourned => []
    :main(motion) => [motion_item(motion)]
    :primary(motion, primary) => [motion_item(motion), amendment_item(primary)]
    :secondary(motion, primary, secondary) => [
      motion_item(motion),
      amendment_item(primary),
      amendment_item(secondary),
    ]
  }
}

spec fn motion_item(motion: Motion) -> Item {
  Item { id: motion.id, mover: motion.mover, start: 0, count: 0, words: motion.wording }
}

spec fn amendment_item(amendment: Amendment) -> Item {
  Amendment { id, mover, start, count, wording } = amendment
  Item { id, mover, start, count, words: wording }
}

// ## Ranges (R6)

spec fn Item.is_in_range(self, target: [Text]) -> Bool {
  @start >= 1 and @count >= 0 and @start + @count <= target.size + 1
}

// ## Questions (R8)

// Whether `text` is the question of the item at this place in the stack.
pub spec fn is_question(text: [u8], items: [Item], at: Int) -> Bool {
  item = items.get(at) else return false
  if at == 0 { return text == item.words.join(" ") }

  target = items[at - 1].words
  if not item.is_in_range(target) { return false }
  struck = target[item.start - 1..item.start - 1 + item.count]
  text == amendment_question(item.start, struck, item.words)
}

spec fn amendment_question(start: Int, struck: [Text], inserted: [Text]) -> [u8] {
  range = "AT " + signed_decimal(start) + " STRIKE " + signed_decimal(struck.size)
  range + " " + quoted(struck) + " INSERT " + quoted(inserted)
}

spec fn quoted(words: [Text]) -> [u8] { `"` + words.join(" ") + `"` }
