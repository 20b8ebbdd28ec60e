// One meeting, and the rules for changing it. Nothing here uses a port.
import server/store
import ./floor { Amendment, Floor, Motion, TabledFloor }
import ./minutes { Entry, Undecided }
import ./names { Name }
import ./procedure {
  is_edit_as_asked, is_step, keeps_amendments, refusal_of, stack, stays_within_limit,
}
import ./refusal { Refusal }
import ./voting { Ballot, RollCall, is_quorum }
import ./wording { Edit }

const max_roll_size = 100
const max_entries = 2_000

// Any change but OPEN.
pub type Change =
  | move(Proposal)
  | amend(id: Int, mover: Name, seconder: Name, amendment: Edit)
  | vote(id: Int, call: RollCall)
  | correct(id: Int, member: Name, correction: Edit)
  | withdraw(id: Int, member: Name)
  | table(id: Int, ballot: Ballot)
  | resume(from: Name, id: Int, ballot: Ballot)
  | adjourn

pub data Proposal { mover: Name, seconder: Name, words: List<Text> } where words.size > 0

// What RESUME needs to know of the meeting that it names as `from`, which exists. No other change
// looks at one, so those are given `Origin {}`, which holds nothing.
pub data Origin {
  is_same_meeting: Bool = false,
  is_adjourned: Bool = false,
  item_count: Int = 0,
  waiting: TabledFloor? = none,  // What waits there under the id that RESUME names.
}

// All that the rules need to know of a meeting. The entries themselves are in state.stet.
pub type Meeting {
  pub readonly roll: List<Name>,
  pub readonly latest: Int = 1,  // The number of the latest entry.
  pub readonly item_count: Int = 0,
  pub readonly floor: Floor = :idle,
}
  claim @floor.is_sound(@item_count)

  // Each entry after the first adds at most three items, as RESUME may.
  claim 0 <= @item_count <= 3 * (@latest - 1)

  // There's always room to adjourn.
  claim @latest <= max_entries
  claim @latest < max_entries or @floor is :adjourned

pub Meeting is store.Row

pub fn Meeting.open(roll: [Name]) -> Meeting {
  if names.has_repeat(roll) { fail Refusal.duplicate }
  if roll.size > max_roll_size { fail Refusal.full }
  Meeting { roll: copy roll }
}

// The entry that records a change, whose number is the new `latest`, and the floor that the change
// replaced, which is what waits after a TABLE.
pub data Accepted { entry: Entry, old_floor: Floor }

// Makes a change, or refuses it.
pub fn Meeting.step(edit self, seq: Int, change: Change, origin: Origin) -> Accepted {
  spec was = stack(old @floor)

  // ## The whole rule
  // These leave no choice in what a change does. procedure.stet spells them out.

  // **P3.** A refusal leaves the meeting as it was, and anything else takes the next entry number.
  claim if fails { identical(self, old self) }
  claim if succeeds {
    seq == old @latest and @latest == seq + 1 and @roll == old @roll
  }

  // A change is refused just when SPEC.md says, and with the first code that applies.
  claim if refusal_of(old self, seq, change, origin) is some(refusal) {
    fails refusal
  } else {
    succeeds
  }

  // Each change does to the stack just what SPEC.md says, and its entry is a true record of that.
  claim if succeeds { is_step(old self, change, origin, self, result.entry) }
  claim if succeeds { result.old_floor == old @floor }

  claim never panics

  // ## Harms
  // Each of these restates one thing that must never happen, in other words than the whole rule's,
  // so that a slip in procedure.stet shows. They overlap it on purpose, and are in SPEC.md's order.

  // R4. A new motion or amendment was moved and seconded by two members.
  claim if succeeds
      and result.entry is :moved(_, mover, seconder, _) | :proposed(_, _, mover, seconder, _) {
    mover != seconder and @roll.has(mover) and @roll.has(seconder)
  }

  // R5. Nobody votes on a motion, or on an amendment, while an amendment to it is pending.
  claim if succeeds and change is :vote(id, _) {
    match old @floor {
      :primary(motion, _) => id != motion.id
      :secondary(motion, primary, _) => id != motion.id and id != primary.id
      :idle | :main(_) | :adjourned => true
    }
  }

  // R7. No wording ever passes 4,000 bytes, even when an amendment is applied.
  claim if stays_within_limit(was)
      and (if origin.waiting is some(tabled) { stays_within_limit(stack(tabled)) }) {
    stays_within_limit(stack(@floor))
  }

  // R9. No vote counts without a quorum of this meeting's roll, or with a stranger or a repeat.
  claim if succeeds and result.entry is :voted(_, _, call, _) { is_quorum(call, @roll) }

  // R10. When an amendment carries, its target changes by just what the minutes say was voted.
  claim if succeeds
      and result.entry is :voted(_, :carried, _, question)
      and stack(@floor).last() is some(target) {
    is_edit_as_asked(question, was[stack(@floor).size - 1].words, target.words)
  } by {
    if succeeds and result.entry is :voted(_, _, _, question) {
      procedure.question_tells_the_edit(question, was)
    }
  }

  // R10. A motion's words change only when a primary amendment carries, or it's corrected.
  claim if succeeds and was.first() is some(before) and stack(@floor).first() is some(after) {
    after.words == before.words
      or (result.entry is :voted(_, :carried, ..) and was.size == 2)
      or change is :correct(..)
  }

  // R11. Only its mover withdraws an item.
  claim if succeeds and result.entry is :withdrawn(id, member, _) {
    any item in was { item.id == id and item.mover == member }
  }

  // R12. An open meeting can always be adjourned, and an adjourned one never changes.
  claim if old @floor is not :adjourned and seq == old @latest and change is :adjourn { succeeds }
  claim if old @floor is :adjourned { fails }

  // R14 and **P9.** A vote to table or resume has a quorum, and moves nothing without a majority.
  claim if succeeds
      and result.entry is :tabling(_, _, _, ballot, _) | :resuming(_, _, _, _, ballot, _) {
    is_quorum(ballot.call, @roll)
      and (ballot.call.ayes.size > ballot.call.noes.size or @floor == old @floor)
  }

  // R18 and **P10.** Only a motion's mover corrects it.
  claim if succeeds and result.entry is :corrected(id, member, ..) {
    was.first() is some(motion) and motion.id == id and motion.mover == member
  }

  // R18 and **P11.** A correction changes the motion by just what the minutes say.
  claim if succeeds and change is :correct(..) {
    result.entry is :corrected(_, _, edit_text, _)
      and is_edit_as_asked(edit_text, was[0].words, stack(@floor)[0].words)
  }

  // R19. After a correction, each pending amendment still strikes and inserts the same words.
  claim if succeeds and change is :correct(..) { keeps_amendments(was, stack(@floor)) }

  // ## The code

  if @floor is :adjourned { fail Refusal.adjourned }
  if seq != @latest { fail Refusal.stale(@latest) }
  Outcome { floor, entry, new_item_count } = match change {
    :move(proposal) => @move(proposal)
    :amend(id, mover, seconder, amendment) => @amend(id, mover, seconder, amendment)
    :vote(id, call) => @vote(id, call)
    :correct(id, member, correction) => @correct(id, member, correction)
    :withdraw(id, member) => @withdraw(id, member)
    :table(id, ballot) => @table(id, ballot)
    :resume(from, id, ballot) => @resume(from, id, ballot, origin)
    :adjourn => @adjourn()
  }

  // The last entry is kept for ADJOURN.
  if @latest + 1 >= max_entries and change is not :adjourn { fail Refusal.full }

  @latest += 1
  @item_count += new_item_count
  Accepted { entry, old_floor: replace(edit @floor, floor) }
}

// What a change would do. Each function below works one out, or refuses, and edits nothing.
data Outcome { floor: Floor, entry: Entry, new_item_count: Int = 0 }

fn Meeting.move(self, proposal: Proposal) -> Outcome {
  if @floor is not :idle { fail Refusal.floor_busy }
  voting.check_seconded(proposal.mover, proposal.seconder, @roll)
  wording.check_length(proposal.words)

  motion = Motion { id: @item_count + 1, mover: proposal.mover, wording: proposal.words }
  Outcome {
    floor: :main(motion),
    entry: :moved(motion.id, proposal.mover, proposal.seconder, motion.question()),
    new_item_count: 1,
  }
}

fn Meeting.amend(self, target: Int, mover: Name, seconder: Name, amendment: Edit) -> Outcome {
  @check_exists(target)
  voting.check_top(@floor.pending_ids(), target)
  if @floor is :secondary(..) { fail Refusal.too_deep }
  voting.check_seconded(mover, seconder, @roll)
  wording.check_length(amendment.words)

  id = @item_count + 1
  floor = @floor.pushed(Amendment(id, mover, amendment))
  entry = Entry.proposed(id, target, mover, seconder, pending_question(floor, id))
  Outcome { floor, entry, new_item_count: 1 }
}

fn Meeting.vote(self, id: Int, call: RollCall) -> Outcome {
  @check_exists(id)
  voting.check_vote(@floor.pending_ids(), id, @roll, call)

  result = call.result()
  Outcome {
    floor: if result is :carried { @floor.carried() } else { @floor.popped() },
    entry: :voted(id, result, call, pending_question(@floor, id)),
  }
}

fn Meeting.correct(self, id: Int, member: Name, correction: Edit) -> Outcome {
  @check_main(id)
  motion = @floor.main_motion()
  voting.check_mover(member, motion.mover, @roll)
  wording.check_length(correction.words)

  floor = @floor.corrected(correction)
  entry = Entry.corrected(id, member, correction.text(motion.wording), pending_question(floor, id))
  Outcome { floor, entry }
}

fn Meeting.withdraw(self, id: Int, member: Name) -> Outcome {
  @check_exists(id)
  voting.check_top(@floor.pending_ids(), id)
  voting.check_mover(member, @floor.top_mover(), @roll)

  Outcome { floor: @floor.popped(), entry: :withdrawn(id, member, pending_question(@floor, id)) }
}

fn Meeting.table(self, id: Int, ballot: Ballot) -> Outcome {
  @check_main(id)
  voting.check_ballot(ballot, @roll)

  question = pending_question(@floor, id)
  match ballot.call.result() {
    :carried => Outcome {
      floor: :idle,
      entry: :tabling(id, :carried, @undecided(), ballot, question),
    }
    :failed => Outcome { floor: @floor, entry: :tabling(id, :failed, [], ballot, question) }
  }
}

fn Meeting.resume(self, from: Name, id: Int, ballot: Ballot, origin: Origin) -> Outcome {
  check_id(id, origin.item_count)
  tabled = origin.waiting else fail Refusal.not_tabled
  if not origin.is_same_meeting and not origin.is_adjourned { fail Refusal.still_open }
  if @floor is not :idle { fail Refusal.floor_busy }
  voting.check_ballot(ballot, @roll)

  resumed = tabled.renumbered(@item_count + 1)
  question = pending_question(resumed, @item_count + 1)
  result = ballot.call.result()
  floor = if result is :carried { resumed } else { Floor.idle }
  new_ids = floor.pending_ids()
  Outcome {
    floor,
    new_item_count: new_ids.size,
    entry: :resuming(from, id, result, new_ids, ballot, question),
  }
}

fn Meeting.adjourn(self) -> Outcome {
  Outcome { floor: :adjourned, entry: :adjourned(@undecided()) }
}

fn Meeting.undecided(self) -> List<Undecided> {
  @floor.pending_ids().map(id => Undecided { id, question: pending_question(@floor, id) })
}

pub fn Meeting.check_exists(self, id: Int) { check_id(id, @item_count) }

fn check_id(id: Int, item_count: Int) {
  if not 1 <= id <= item_count { fail Refusal.no_item }
}

fn Meeting.check_main(self, id: Int) {
  @check_exists(id)
  place = @floor.pending_ids().find(id) else fail Refusal.not_pending
  if place > 0 { fail Refusal.not_main }
}

fn pending_question(floor: Floor, id: Int) -> Text {
  floor.question(id) else panic("the item isn't pending")
}
