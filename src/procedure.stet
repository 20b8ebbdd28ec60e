// SPEC.md's rules, restated for the claims to use. They see the floor as a plain stack, and call
// none of the server's code, so that a slip there can't change them too.
import ./floor { Amendment, Floor, Motion }
import ./meeting { Change, Meeting, Proposal }
import ./minutes { Entry }
import ./names { Name }
import ./voting { RollCall }

// ## The stack (R3)

// A main motion's start and count are 0.
pub spec data Item { id: Int, mover: Name, start: Int, count: Int, words: List<Text> }

// The pending items, with the main motion first.
pub spec fn stack(floor: Floor) -> [Item] {
  match floor {
    :idle | :adjourned => []
    :main(motion) => [motion_item(motion)]
    :primary(motion, primary) => [motion_item(motion), amendment_item(primary)]
    :secondary(motion, primary, secondary) => [
      motion_item(motion),
      amendment_item(primary),
      amendment_item(secondary),
    ]
  }
}

spec fn motion_item(motion: Motion) -> Item {
  Item { id: motion.id, mover: motion.mover, start: 0, count: 0, words: motion.wording }
}

spec fn amendment_item(amendment: Amendment) -> Item {
  Amendment { id, mover, start, count, wording } = amendment
  Item { id, mover, start, count, words: wording }
}

spec fn is_top(id: Int, items: [Item]) -> Bool { items.last()?.id == some(id) }

spec fn popped(items: [Item]) -> [Item] { items[..max(items.size - 1, 0)] }

// ## Applying an amendment (R6)

spec fn Item.is_in_range(self, target: [Text]) -> Bool {
  @start >= 1 and @count >= 0 and @start + @count <= target.size + 1
}

spec fn Item.applied_to(self, target: [Text]) -> [Text] {
  if not @is_in_range(target) { return target }
  target[..@start - 1] + @words + target[@start - 1 + @count..]
}

// Pops the top item, and applies it to the one below, of which only the words change.
spec fn carried(items: [Item]) -> [Item] {
  if items.size < 2 { return [] }
  (target, top) = (items[items.size - 2], items[items.size - 1])
  items[..items.size - 2] + [Item { ..target, words: top.applied_to(target.words) }]
}

// ## Questions (R8)

// Whether `text` is the question of the item at this place in the stack.
pub spec fn is_question(text: [u8], items: [Item], at: Int) -> Bool {
  item = items.get(at) else return false
  if at == 0 { return text == item.words.join(" ") }

  target = items[at - 1].words
  if not item.is_in_range(target) { return false }
  struck = target[item.start - 1..item.start - 1 + item.count]
  text == amendment_question(item.start, struck, item.words)
}

spec fn amendment_question(start: Int, struck: [Text], inserted: [Text]) -> [u8] {
  range = "AT " + signed_decimal(start) + " STRIKE " + signed_decimal(struck.size)
  range + " " + quoted(struck) + " INSERT " + quoted(inserted)
}

spec fn quoted(words: [Text]) -> [u8] { `"` + words.join(" ") + `"` }

// ## What an accepted change does

// Whether this change turns `before` into `after`, and `entry` is its true record. This leaves no
// choice in any part of either.
pub spec fn is_step(before: Meeting, change: Change, after: Meeting, entry: Entry) -> Bool {
  (was, now) = (stack(before.floor), stack(after.floor))
  new_id = before.item_count + 1
  is_recorded = match change {
    :move(proposal) => records_move(new_id, proposal, now, entry)
    :amend(id, start, count, proposal) => {
      item = Item { id: new_id, mover: proposal.mover, start, count, words: proposal.words }
      now == was + [item] and records_amendment(id, proposal, now, entry)
    }
    :vote(id, call) => records_vote(was, id, call, now, entry)
    :withdraw(id, member) => records_withdrawal(was, id, member, now, entry)
    :adjourn => records_adjournment(was, entry)
  }

  is_recorded
    and after.roll == before.roll
    and after.latest == before.latest + 1
    and after.item_count
      == (if change is :move(_) | :amend(..) { new_id } else { before.item_count })
    and (after.floor is :adjourned) == (change is :adjourn)
}

// R4. The new motion is alone on the floor, with the words that were sent.
spec fn records_move(new_id: Int, proposal: Proposal, now: [Item], entry: Entry) -> Bool {
  now == [Item { id: new_id, mover: proposal.mover, start: 0, count: 0, words: proposal.words }]
    and entry is :moved(id, mover, seconder, question)
    and (id, mover, seconder) == (new_id, proposal.mover, proposal.seconder)
    and is_question(question, now, 0)
}

// R5. The entry names the new amendment, and the item below it as its target.
spec fn records_amendment(id: Int, proposal: Proposal, now: [Item], entry: Entry) -> Bool {
  entry is :proposed(new_id, target, mover, seconder, question)
    and (target, mover, seconder) == (id, proposal.mover, proposal.seconder)
    and is_top(new_id, now)
    and is_top(target, popped(now))
    and is_question(question, now, now.size - 1)
}

// R10. The entry has the roll call that was sent, and the question as it stood before the vote.
// Just that item is popped, and it's applied to its target only if it carried.
spec fn records_vote(was: [Item], id: Int, call: RollCall, now: [Item], entry: Entry) -> Bool {
  is_carried = call.ayes.size > call.noes.size
  entry is :voted(voted_id, outcome, voted_call, question)
    and voted_id == id
    and voted_call == call
    and (outcome is :carried) == is_carried
    and is_top(id, was)
    and is_question(question, was, was.size - 1)
    and now == if is_carried { carried(was) } else { popped(was) }
}

// R11. Just that item is popped, and no wording changes.
spec fn records_withdrawal(was: [Item], id: Int, member: Name, now: [Item], entry: Entry) -> Bool {
  entry is :withdrawn(withdrawn_id, withdrawer, question)
    and (withdrawn_id, withdrawer) == (id, member)
    and is_top(id, was)
    and is_question(question, was, was.size - 1)
    and now == popped(was)
}

// R12. Every pending item lapses, with its question as it stood.
spec fn records_adjournment(was: [Item], entry: Entry) -> Bool {
  entry is :adjourned(lapsed) and lapsed.size == was.size and every at, item in lapsed {
    item.id == was[at].id and is_question(item.question, was, at)
  }
}

// ## Harms

// Whether the two wordings differ by just what this question says. It doesn't look at the
// amendment.
pub spec fn is_edit_as_asked(question: [u8], before: [Text], after: [Text]) -> Bool {
  any head in 0..=min(before.size, after.size) {
    any tail in 0..=min(before.size, after.size) - head {
      is_edit_between(question, before, after, head, tail)
    }
  }
}

// The same, where the first `head` words and the last `tail` words are the ones that are kept.
spec fn is_edit_between(
  question: [u8],
  before: [Text],
  after: [Text],
  head: Int,
  tail: Int,
) -> Bool {
  if head < 0 or tail < 0 or head + tail > min(before.size, after.size) { return false }
  (struck, inserted) = (before[head..before.size - tail], after[head..after.size - tail])
  after == before[..head] + inserted + before[before.size - tail..]
    and question == amendment_question(head + 1, struck, inserted)
}

pub proof fn question_tells_the_edit(question: [u8], items: [Item]) {
  claim if items.size >= 2 and is_question(question, items, items.size - 1) {
    is_edit_as_asked(question, items[items.size - 2].words, carried(items)[items.size - 2].words)
  }

  if items.size >= 2 and is_question(question, items, items.size - 1) {
    (target, top) = (items[items.size - 2].words, items[items.size - 1])
    tail = target.size + 1 - top.start - top.count
    after = top.applied_to(target)
    prove after[top.start - 1..after.size - tail] == top.words
    prove is_edit_between(question, target, after, top.start - 1, tail)
  }
}
