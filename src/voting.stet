// Who may move and vote on what, and what a vote decides (R4, R5, R9 and R10).
import ./names { Name }
import ./refusal { Refusal }

pub data RollCall { ayes: List<Name>, noes: List<Name>, abstainers: List<Name> }

// A vote to table or to resume, with the members who moved and seconded it (R14).
pub data Ballot { mover: Name, seconder: Name, call: RollCall }

pub table Result | code: Str {
  carried        | "CARRIED"
  failed         | "FAILED"
}

// The vote gate. `pending` is the stack of ids, with its top last.
pub fn check_vote(pending: [Int], id: Int, roll: [Name], call: RollCall) {
  // **P1.** A vote is allowed exactly when it's on the top item and has a quorum of members.
  claim succeeds == (pending.last() == some(id) and is_quorum(call, roll))

  check_top(pending, id)
  present = call.ayes + call.noes + call.abstainers
  check_members(present, roll)
  check_quorum(present, roll)
}

// A stranger anywhere in the ballot is refused before any repeated name is.
pub fn check_ballot(ballot: Ballot, roll: [Name]) {
  Ballot { mover, seconder, call } = ballot
  present = call.ayes + call.noes + call.abstainers
  check_members(present, roll)
  check_seconded(mover, seconder, roll)
  check_quorum(present, roll)
}

// Whatever is moved has to be moved and seconded by two different members (R4).
pub fn check_seconded(mover: Name, seconder: Name, roll: [Name]) {
  if not roll.has(mover) or not roll.has(seconder) { fail Refusal.not_member }
  if mover == seconder { fail Refusal.duplicate }
}

// Only an item's mover withdraws or corrects it, and only while on the roll (R11 and R18).
pub fn check_mover(member: Name, mover: Name, roll: [Name]) {
  if not roll.has(member) { fail Refusal.not_member }
  if member != mover { fail Refusal.not_mover }
}

fn check_members(listed: [Name], roll: [Name]) {
  if not listed.all(name => roll.has(name)) { fail Refusal.not_member }
}

fn check_quorum(present: [Name], roll: [Name]) {
  if names.has_repeat(present) { fail Refusal.duplicate }
  if 2 * present.size <= roll.size { fail Refusal.no_quorum }
}

// Every listed name is on the roll, none repeats, and more than half of the roll is listed.
pub spec fn is_quorum(call: RollCall, roll: [Name]) -> Bool {
  listed = call.ayes + call.noes + call.abstainers
  (every name in listed { roll.has(name) })
    and listed.all_distinct(name => name)
    and 2 * listed.size > roll.size
}

// Only the top item can be amended, voted on or withdrawn.
pub fn check_top(pending: [Int], id: Int) {
  if not pending.has(id) { fail Refusal.not_pending }
  top = pending[pending.size - 1]
  if id != top { fail Refusal.amendment_pending(top) }
}

pub fn RollCall.result(self) -> Result {
  if @ayes.size > @noes.size { :carried } else { :failed }
}
