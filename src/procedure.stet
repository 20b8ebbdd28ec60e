// SPEC.md's rules, restated for the claims to use. They see the floor as a plain stack, and call
// none of the server's code, so that a slip there can't change them too.
import ./floor { Amendment, Floor, Motion }
import ./meeting { Change, Meeting, Origin, Proposal }
import ./minutes { Entry, Undecided }
import ./names { Name }
import ./refusal { Refusal }
import ./voting { Ballot, RollCall }
import ./wording { Edit }

// ## The stack (R3)

// A main motion's start and count are 0.
pub spec data Item { id: Int, mover: Name, start: Int, count: Int, words: List<Text> }

// The pending items, with the main motion first.
pub spec fn stack(floor: Floor) -> [Item] {
  match floor {
    :idle | :adjourned => []
    :main(motion) => [motion_item(motion)]
    :primary(motion, primary) => [motion_item(motion), amendment_item(primary)]
    :secondary(motion, primary, secondary) => [
      motion_item(motion),
      amendment_item(primary),
      amendment_item(secondary),
    ]
  }
}

spec fn motion_item(motion: Motion) -> Item {
  Item { id: motion.id, mover: motion.mover, start: 0, count: 0, words: motion.wording }
}

spec fn amendment_item(amendment: Amendment) -> Item {
  Amendment { id, mover, start, count, wording } = amendment
  Item { id, mover, start, count, words: wording }
}

spec fn is_top(id: Int, items: [Item]) -> Bool { items.last()?.id == some(id) }

spec fn popped(items: [Item]) -> [Item] { items[..max(items.size - 1, 0)] }

// ## Applying an amendment (R6)

spec fn Item.is_in_range(self, target: [Text]) -> Bool {
  @start >= 1 and @count >= 0 and @start + @count <= target.size + 1
}

spec fn Item.applied_to(self, target: [Text]) -> [Text] {
  if not @is_in_range(target) { return target }
  target[..@start - 1] + @words + target[@start - 1 + @count..]
}

// Pops the top item, and applies it to the one below, of which only the words change.
spec fn carried(items: [Item]) -> [Item] {
  if items.size < 2 { return [] }
  (target, top) = (items[items.size - 2], items[items.size - 1])
  items[..items.size - 2] + [Item { ..target, words: top.applied_to(target.words) }]
}

// ## Correcting a motion (R18 and R19)

// The main motion, with the correction above it as if it were an amendment.
spec fn as_amendment(correction: Edit, items: [Item]) -> [Item] {
  motion = items.first() else return []
  Edit { start, count, words } = correction
  [motion, Item { id: 0, mover: motion.mover, start, count, words }]
}

// Only the main motion's words change, and the primary's start if the correction lies before it.
spec fn corrected(items: [Item], correction: Edit) -> [Item] {
  motion_alone = carried(as_amendment(correction, items))
  primary = items.get(1) else return motion_alone
  shift = if lies_before(correction, primary) {
    correction.words.size - correction.count
  } else {
    0
  }

  motion_alone + [Item { ..primary, start: primary.start + shift }] + items[2..]
}

spec fn lies_before(correction: Edit, primary: Item) -> Bool {
  correction.start + correction.count <= primary.start
}

spec fn lies_after(correction: Edit, primary: Item) -> Bool {
  correction.start >= primary.start + primary.count
}

// ## Questions (R8)

// Whether `text` is the question of the item at this place in the stack.
pub spec fn is_question(text: [u8], items: [Item], at: Int) -> Bool {
  item = items.get(at) else return false
  if at == 0 { return text == item.words.join(" ") }

  target = items[at - 1].words
  if not item.is_in_range(target) { return false }
  struck = target[item.start - 1..item.start - 1 + item.count]
  text == amendment_question(item.start, struck, item.words)
}

spec fn amendment_question(start: Int, struck: [Text], inserted: [Text]) -> [u8] {
  range = "AT " + signed_decimal(start) + " STRIKE " + signed_decimal(struck.size)
  range + " " + quoted(struck) + " INSERT " + quoted(inserted)
}

spec fn quoted(words: [Text]) -> [u8] { `"` + words.join(" ") + `"` }

// ## When a change is refused

// The first of SPEC.md's failures 8 to 20 that applies, or none if the change has to be accepted.
// Failure 7 is about which meetings exist, so it's in `State.refusal_of_change`.
pub spec fn refusal_of(meeting: Meeting, seq: Int, change: Change, origin: Origin) -> Refusal? {
  if meeting.floor is :adjourned { return :adjourned }
  if seq != meeting.latest { return :stale(meeting.latest) }

  (items, roll) = (stack(meeting.floor), meeting.roll)
  if change is :amend(id, ..) | :vote(id, _) | :correct(id, ..) | :withdraw(id, _) | :table(id, _) {
    if id < 1 or id > meeting.item_count { return :no_item }
    if not (any item in items { item.id == id }) { return :not_pending }
    if change is :table(..) | :correct(..) {
      if items.first()?.id != some(id) { return :not_main }
    } else if meeting.floor is :primary(_, top) | :secondary(_, _, top) and top.id != id {
      return :amendment_pending(top.id)
    }
  }

  if change is :resume(_, id, _) {
    if id < 1 or id > origin.item_count { return :no_item }
    if origin.waiting is none { return :not_tabled }
    if not (origin.is_same_meeting or origin.is_adjourned) { return :still_open }
  }

  refusal = match change {
    :move(_) | :resume(..) if items.size > 0 => return :floor_busy
    :move(Proposal { mover, seconder, words }) => proposal_refusal(mover, seconder, words, roll)
    :amend(..) if items.size == 3 => return :too_deep
    :amend(_, mover, seconder, Edit { start, count, words }) => {
      item = Item { id: 0, mover, start, count, words }
      proposal_refusal(mover, seconder, words, roll) else trial_refusal(items + [item])
    }
    :vote(_, call) => roll_call_refusal(call, roll)
    :correct(_, member, correction) =>
      mover_refusal(member, roll, items.first()) else correction_refusal(correction, items)
    :withdraw(_, member) => mover_refusal(member, roll, items.last())
    :table(_, ballot) | :resume(_, _, ballot) => ballot_refusal(ballot, roll)
    :adjourn => return none
  }

  if refusal is none and meeting.latest + 1 >= 2_000 { :full } else { refusal }
}

spec fn proposal_refusal(mover: Name, seconder: Name, words: [Text], roll: [Name]) -> Refusal? {
  if not (roll.has(mover) and roll.has(seconder)) { return :not_member }
  if mover == seconder { return :duplicate }
  if is_within_limit(words) { none } else { :too_long }
}

// R7. The new amendment is on top of `items`.
spec fn trial_refusal(items: [Item]) -> Refusal? {
  if items.size == 3 {
    top_refusal(items) else top_refusal(carried(items))
  } else {
    top_refusal(items)
  }
}

// One step of the trial, which applies the top item to the one below it.
spec fn top_refusal(items: [Item]) -> Refusal? {
  if items.size < 2 { return none }
  (target, top) = (items[items.size - 2].words, items[items.size - 1])
  if not top.is_in_range(target) { return :range }

  words = top.applied_to(target)
  if words == target { return :no_change }
  if items.size == 2 and words.size == 0 { return :empty }
  if is_within_limit(words) { none } else { :too_long }
}

spec fn roll_call_refusal(call: RollCall, roll: [Name]) -> Refusal? {
  listed = call.ayes + call.noes + call.abstainers
  if any name in listed { not roll.has(name) } { return :not_member }
  if not listed.all_distinct(name => name) { return :duplicate }
  if 2 * listed.size > roll.size { none } else { :no_quorum }
}

spec fn ballot_refusal(ballot: Ballot, roll: [Name]) -> Refusal? {
  if not (roll.has(ballot.mover) and roll.has(ballot.seconder)) { return :not_member }
  of_call = roll_call_refusal(ballot.call, roll)
  if of_call is some(:not_member) or ballot.mover != ballot.seconder { of_call } else { :duplicate }
}

spec fn mover_refusal(member: Name, roll: [Name], item: Item?) -> Refusal? {
  if not roll.has(member) { return :not_member }
  if item?.mover == some(member) { none } else { :not_mover }
}

spec fn correction_refusal(correction: Edit, items: [Item]) -> Refusal? {
  if not is_within_limit(correction.words) { return :too_long }
  if top_refusal(as_amendment(correction, items)) is some(refusal) { return refusal }

  primary = items.get(1) else return none
  if not (lies_before(correction, primary) or lies_after(correction, primary)) {
    return :amendment_pending(items[items.size - 1].id)
  }

  now = corrected(items, correction)
  trial_refusal(now[..2]) else trial_refusal(now)
}

pub spec fn is_within_limit(words: [Text]) -> Bool { words.join(" ").size <= 4_000 }

// ## What an accepted change does

// Whether this change turns `before` into `after`, and `entry` is its true record. This leaves no
// choice in any part of either.
pub spec fn is_step(
  before: Meeting,
  change: Change,
  origin: Origin,
  after: Meeting,
  entry: Entry,
) -> Bool {
  (was, now) = (stack(before.floor), stack(after.floor))
  new_id = before.item_count + 1
  is_recorded = match change {
    :move(proposal) => records_move(new_id, proposal, now, entry)
    :amend(id, mover, seconder, Edit { start, count, words }) => {
      item = Item { id: new_id, mover, start, count, words }
      now == was + [item] and records_amendment(id, mover, seconder, now, entry)
    }
    :vote(id, call) => records_vote(was, id, call, now, entry)
    :correct(id, member, correction) => records_correction(was, id, member, correction, now, entry)
    :withdraw(id, member) => records_withdrawal(was, id, member, now, entry)
    :table(id, ballot) => records_tabling(was, id, ballot, now, entry)
    :resume(from, id, ballot) => origin.waiting is some(tabled)
      and was.size == 0
      and records_resumption(new_id, from, id, ballot, stack(tabled), now, entry)
    :adjourn => records_adjournment(was, entry)
  }

  new_item_count = match change {
    :move(_) | :amend(..) => 1
    :resume(..) => now.size
    :vote(..) | :correct(..) | :withdraw(..) | :table(..) | :adjourn => 0
  }

  is_recorded
    and after.roll == before.roll
    and after.latest == before.latest + 1
    and after.item_count == before.item_count + new_item_count
    and (after.floor is :adjourned) == (change is :adjourn)
}

// R4. The new motion is alone on the floor, with the words that were sent.
spec fn records_move(new_id: Int, proposal: Proposal, now: [Item], entry: Entry) -> Bool {
  now == [Item { id: new_id, mover: proposal.mover, start: 0, count: 0, words: proposal.words }]
    and entry is :moved(id, mover, seconder, question)
    and (id, mover, seconder) == (new_id, proposal.mover, proposal.seconder)
    and is_question(question, now, 0)
}

// R5. The entry names the new amendment, and the item below it as its target.
spec fn records_amendment(id: Int, mover: Name, seconder: Name, now: [Item], entry: Entry) -> Bool {
  entry is :proposed(new_id, target, recorded_mover, recorded_seconder, question)
    and (target, recorded_mover, recorded_seconder) == (id, mover, seconder)
    and is_top(new_id, now)
    and is_top(target, popped(now))
    and is_question(question, now, now.size - 1)
}

// R10. The entry has the roll call that was sent, and the question as it stood before the vote.
// Just that item is popped, and it's applied to its target only if it carried.
spec fn records_vote(was: [Item], id: Int, call: RollCall, now: [Item], entry: Entry) -> Bool {
  is_carried = call.ayes.size > call.noes.size
  entry is :voted(voted_id, outcome, voted_call, question)
    and voted_id == id
    and voted_call == call
    and (outcome is :carried) == is_carried
    and is_top(id, was)
    and is_question(question, was, was.size - 1)
    and now == if is_carried { carried(was) } else { popped(was) }
}

// R18. The entry has the edit as it was made to the old wording, and the new wording for the reply.
spec fn records_correction(
  was: [Item],
  id: Int,
  member: Name,
  correction: Edit,
  now: [Item],
  entry: Entry,
) -> Bool {
  entry is :corrected(corrected_id, corrector, edit_text, question)
    and (corrected_id, corrector) == (id, member)
    and was.first()?.id == some(id)
    and is_question(edit_text, as_amendment(correction, was), 1)
    and now == corrected(was, correction)
    and is_question(question, now, 0)
}

// R11. Just that item is popped, and no wording changes.
spec fn records_withdrawal(was: [Item], id: Int, member: Name, now: [Item], entry: Entry) -> Bool {
  entry is :withdrawn(withdrawn_id, withdrawer, question)
    and (withdrawn_id, withdrawer) == (id, member)
    and is_top(id, was)
    and is_question(question, was, was.size - 1)
    and now == popped(was)
}

// R12. Every pending item lapses, with its question as it stood.
spec fn records_adjournment(was: [Item], entry: Entry) -> Bool {
  entry is :adjourned(lapsed) and lists_all(lapsed, was)
}

// R14 and R15. If it carries, every pending item leaves with its question as it stood. Otherwise
// none does.
spec fn records_tabling(was: [Item], id: Int, ballot: Ballot, now: [Item], entry: Entry) -> Bool {
  is_carried = ballot.call.ayes.size > ballot.call.noes.size
  entry is :tabling(tabled_id, outcome, tabled, recorded_ballot, question)
    and tabled_id == id
    and recorded_ballot == ballot
    and (outcome is :carried) == is_carried
    and was.first()?.id == some(id)
    and is_question(question, was, 0)
    and if is_carried {
      lists_all(tabled, was) and now.size == 0
    } else {
      tabled.size == 0 and now == was
    }
}

// R14 and R16. If it carries, the tabled items are pending, and only their ids are different.
// Otherwise none is. The entry lists those that are.
spec fn records_resumption(
  new_id: Int,
  from: Name,
  id: Int,
  ballot: Ballot,
  tabled: [Item],
  now: [Item],
  entry: Entry,
) -> Bool {
  is_carried = ballot.call.ayes.size > ballot.call.noes.size
  entry is :resuming(old_meeting, old_id, outcome, new_ids, recorded_ballot, question)
    and (old_meeting, old_id) == (from, id)
    and recorded_ballot == ballot
    and (outcome is :carried) == is_carried
    and is_question(question, tabled, 0)
    and now.size == (if is_carried { tabled.size } else { 0 })
    and new_ids.size == now.size
    and every at, item in now {
      item == Item { ..tabled[at], id: new_id + at } and new_ids[at] == item.id
    }
}

spec fn lists_all(listed: [Undecided], items: [Item]) -> Bool {
  listed.size == items.size and every at, item in listed {
    item.id == items[at].id and is_question(item.question, items, at)
  }
}

// ## Harms

// No wording is over the limit, nor will be, whichever of the pending amendments carry.
pub spec fn stays_within_limit(items: [Item]) -> Bool {
  are_within_limit(items)
    and are_within_limit(carried(items))
    and are_within_limit(carried(carried(items)))
    and are_within_limit(carried(popped(items)))
}

spec fn are_within_limit(items: [Item]) -> Bool {
  every item in items { is_within_limit(item.words) }
}

// Whether the same amendments are pending, and each would take out and put in the same words.
pub spec fn keeps_amendments(was: [Item], now: [Item]) -> Bool {
  now.size == was.size and every at in 1..now.size {
    now[at] == Item { ..was[at], start: now[at].start }
      and now[at].struck_from(now[at - 1].words) is some(struck)
      and was[at].struck_from(was[at - 1].words) == some(struck)
  }
}

spec fn Item.struck_from(self, target: [Text]) -> [Text]? {
  if @is_in_range(target) { target[@start - 1..@start - 1 + @count] } else { none }
}

// Whether the two wordings differ by just what this question says. It doesn't look at the
// amendment.
pub spec fn is_edit_as_asked(question: [u8], before: [Text], after: [Text]) -> Bool {
  any head in 0..=min(before.size, after.size) {
    any tail in 0..=min(before.size, after.size) - head {
      is_edit_between(question, before, after, head, tail)
    }
  }
}

// The same, where the first `head` words and the last `tail` words are the ones that are kept.
spec fn is_edit_between(
  question: [u8],
  before: [Text],
  after: [Text],
  head: Int,
  tail: Int,
) -> Bool {
  if head < 0 or tail < 0 or head + tail > min(before.size, after.size) { return false }
  (struck, inserted) = (before[head..before.size - tail], after[head..after.size - tail])
  after == before[..head] + inserted + before[before.size - tail..]
    and question == amendment_question(head + 1, struck, inserted)
}

// Applying an amendment makes the edit that its question tells of.
pub proof fn question_tells_the_edit(question: [u8], items: [Item]) {
  claim if items.size >= 2 and is_question(question, items, items.size - 1) {
    is_edit_as_asked(question, items[items.size - 2].words, carried(items)[items.size - 2].words)
  }
}
