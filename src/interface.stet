// SPEC.md's "Interface", restated for the claims to use. Like procedure.stet, it calls none of the
// server's code.
import ./floor { Floor }
import ./meeting { Change }
import ./minutes { Entry }
import ./names { Name }
import ./procedure { stack }
import ./protocol { Request }
import ./refusal { Refusal }
import ./state { Destination }
import ./voting { Ballot, Result, RollCall }
import ./wording { Edit }

// ## Which lines are requests

// The first of SPEC.md's failures 2 to 6 that applies, or none if the line is a request.
pub spec fn refusal_of_line(line: [u8]) -> Refusal? {
  if line.size == 0 { return :missing }
  if line.utf8() is none or (any byte in line { byte <= 0x1f or byte == 0x7f }) {
    return :malformed
  }

  fields = line.parts(' ')
  if any field in fields { field.size == 0 } { return :malformed }

  forms = forms_of(fields[0]) else return :unknown_command
  word_count = fields.size - 1 - forms.size
  if word_count < 0 or (word_count == 0 and fields[0] == "MOVE") { return :missing }
  has_text = fields[0] == "MOVE" or fields[0] == "AMEND" or fields[0] == "CORRECT"
  if word_count > 0 and not has_text { return :malformed }
  if every at, form in forms { has_form(fields[at + 1], form) } { none } else { :malformed }
}

pub spec type Form = name | number | roll | list

// The fields that follow a command, apart from any text.
spec fn forms_of(command: [u8]) -> [Form]? {
  if command == "OPEN" { return [:name, :roll] }
  if command == "MOVE" { return [:name, :number, :name, :name] }
  if command == "AMEND" {
    return [:name, :number, :number, :name, :name, :number, :number]
  }

  if command == "VOTE" { return [:name, :number, :number, :list, :list, :list] }
  if command == "CORRECT" { return [:name, :number, :number, :name, :number, :number] }
  if command == "WITHDRAW" { return [:name, :number, :number, :name] }
  if command == "TABLE" {
    return [:name, :number, :number, :name, :name, :list, :list, :list]
  }

  if command == "RESUME" {
    return [:name, :number, :name, :number, :name, :name, :list, :list, :list]
  }

  if command == "ADJOURN" or command == "SHOW" or command == "ENTRY" { return [:name, :number] }
  if command == "FLOOR" or command == "WAITING" { return [:name] }
  if command == "LIST" { return [] }
  none
}

pub spec fn has_form(field: [u8], form: Form) -> Bool {
  match form {
    :name => has_name_form(field)
    :number => 1 <= field.size <= 9
      and (every c in field { '0' <= c <= '9' })
      and (field[0] != '0' or field.size == 1)
    :roll => every part in field.parts(',') { has_name_form(part) }
    :list => field == "-" or every part in field.parts(',') { has_name_form(part) }
  }
}

spec fn has_name_form(field: [u8]) -> Bool {
  1 <= field.size <= 32
    and 'a' <= field[0] <= 'z'
    and every c in field { 'a' <= c <= 'z' or '0' <= c <= '9' or c == '-' }
}

// ## What a request holds

// Whether these fields make this request, with each one in its place and none left over.
pub spec fn is_request(fields: [[u8]], request: Request) -> Bool {
  match request {
    :command(:open(name, roll)) =>
      begins(fields, "OPEN", name) and fields.size == 3 and fields[2].parts(',') == roll
    :command(:change(name, seq, change)) => fields.size >= 3
      and fields[1] == name
      and is_number(fields[2], seq)
      and is_change(fields, change)
    :query(:floor(name)) => begins(fields, "FLOOR", name) and fields.size == 2
    :query(:show(name, id)) =>
      begins(fields, "SHOW", name) and fields.size == 3 and is_number(fields[2], id)
    :query(:entry(name, number)) =>
      begins(fields, "ENTRY", name) and fields.size == 3 and is_number(fields[2], number)
    :query(:waiting(name)) => begins(fields, "WAITING", name) and fields.size == 2
    :query(:list) => fields.size == 1 and fields[0] == "LIST"
  }
}

spec fn begins(fields: [[u8]], command: [u8], name: Name) -> Bool {
  fields.size >= 2 and fields[0] == command and fields[1] == name
}

spec fn is_change(fields: [[u8]], change: Change) -> Bool {
  match change {
    :move(proposal) => fields.size >= 6
      and fields[0] == "MOVE"
      and fields[3] == proposal.mover
      and fields[4] == proposal.seconder
      and fields[5..] == proposal.words
    :amend(id, mover, seconder, amendment) => fields.size >= 8
      and fields[0] == "AMEND"
      and is_number(fields[3], id)
      and fields[4] == mover
      and fields[5] == seconder
      and is_edit(fields[6..], amendment)
    :vote(id, call) => fields.size == 7
      and fields[0] == "VOTE"
      and is_number(fields[3], id)
      and is_list(fields[4], call.ayes)
      and is_list(fields[5], call.noes)
      and is_list(fields[6], call.abstainers)
    :correct(id, member, correction) => fields.size >= 7
      and fields[0] == "CORRECT"
      and is_number(fields[3], id)
      and fields[4] == member
      and is_edit(fields[5..], correction)
    :withdraw(id, member) => fields.size == 5
      and fields[0] == "WITHDRAW"
      and is_number(fields[3], id)
      and fields[4] == member
    :table(id, ballot) => fields.size == 9
      and fields[0] == "TABLE"
      and is_number(fields[3], id)
      and is_ballot(fields[4..], ballot)
    :resume(from, id, ballot) => fields.size == 10
      and fields[0] == "RESUME"
      and fields[3] == from
      and is_number(fields[4], id)
      and is_ballot(fields[5..], ballot)
    :adjourn => fields.size == 3 and fields[0] == "ADJOURN"
  }
}

spec fn is_edit(fields: [[u8]], sent: Edit) -> Bool {
  fields.size >= 2
    and is_number(fields[0], sent.start)
    and is_number(fields[1], sent.count)
    and fields[2..] == sent.words
}

spec fn is_ballot(fields: [[u8]], ballot: Ballot) -> Bool {
  fields.size == 5
    and fields[0] == ballot.mover
    and fields[1] == ballot.seconder
    and is_list(fields[2], ballot.call.ayes)
    and is_list(fields[3], ballot.call.noes)
    and is_list(fields[4], ballot.call.abstainers)
}

spec fn is_number(field: [u8], number: Int) -> Bool { value_of_digits(field, 10) == number }

spec fn is_list(field: [u8], names: [Name]) -> Bool {
  if field == "-" { names.size == 0 } else { field.parts(',') == names }
}

// ## Replies

// The reply to the change that added this entry.
pub spec fn change_reply(number: Int, entry: Entry) -> [u8] {
  match entry {
    :opened(_) | :withdrawn(..) | :adjourned(_) => "OK {number}"
    :moved(id, ..) | :proposed(id, ..) => "OK {number} {id}"
    :voted(_, outcome, call, question) => vote_reply(number, outcome, call, question)
    :tabling(_, outcome, tabled, ballot, _) =>
      vote_reply(number, outcome, ballot.call, id_list(tabled.map(item => item.id)))
    :resuming(_, _, outcome, new_ids, ballot, _) =>
      vote_reply(number, outcome, ballot.call, id_list(new_ids))
    :corrected(_, _, _, question) => "OK {number} " + question
  }
}

spec fn vote_reply(number: Int, outcome: Result, call: RollCall, last_field: [u8]) -> [u8] {
  counts = "{call.ayes.size} {call.noes.size} {call.abstainers.size}"
  "OK {number} " + outcome_word(outcome) + " " + counts + " " + last_field
}

pub spec fn floor_reply(latest: Int, floor: Floor) -> [u8] {
  items = stack(floor)
  state: Str = match items.size {
    0 => if floor is :adjourned { "ADJOURNED" } else { "IDLE" }
    1 => "MAIN"
    2 => "PRIMARY"
    else => "SECONDARY"
  }

  "OK {latest} {state} " + id_list(items.map(item => item.id))
}

// Whether this entry took the item off the stack, and `reply` is what SHOW then says of it. If the
// entry tabled a motion that has been resumed since, `destination` is where that went.
pub spec fn is_ending_reply(reply: [u8], id: Int, entry: Entry, destination: Destination?) -> Bool {
  match entry {
    :opened(_) | :moved(..) | :proposed(..) | :resuming(..) | :corrected(..) => false
    :voted(ended, outcome, _, question) =>
      ended == id and reply == "OK {id} " + outcome_word(outcome) + " " + question
    :withdrawn(ended, _, question) => ended == id and reply == "OK {id} WITHDRAWN " + question
    :adjourned(lapsed) => any item in lapsed {
      item.id == id and reply == "OK {id} LAPSED " + item.question
    }
    :tabling(_, _, tabled, ..) => any at, item in tabled {
      item.id == id
        and if destination is some(to) {
          reply
            == "OK {id} RESUMED {to.meeting} " + signed_decimal(to.id + at) + " " + item.question
        } else {
          reply == "OK {id} TABLED " + item.question
        }
    }
  }
}

pub spec fn entry_text(entry: Entry) -> [u8] {
  match entry {
    :opened(roll) => "OPENED " + name_list(roll)
    :moved(id, mover, seconder, question) => "MOVED {id} {mover} {seconder} " + question
    :proposed(id, target, mover, seconder, question) =>
      "PROPOSED {id} {target} {mover} {seconder} " + question
    :voted(id, outcome, call, question) =>
      "VOTED {id} " + outcome_word(outcome) + " " + roll_call_text(call) + " " + question
    :withdrawn(id, member, question) => "WITHDRAWN {id} {member} " + question
    :adjourned(lapsed) => "ADJOURNED " + id_list(lapsed.map(item => item.id))
    :tabling(id, outcome, tabled, ballot, question) =>
      "TABLING {id} " + ballot_record(outcome, tabled.map(item => item.id), ballot) + " " + question
    :resuming(from, id, outcome, new_ids, ballot, question) =>
      "RESUMING {from} {id} " + ballot_record(outcome, new_ids, ballot) + " " + question
    :corrected(id, member, edit_text, _) => "CORRECTED {id} {member} " + edit_text
  }
}

spec fn ballot_record(outcome: Result, ids: [Int], ballot: Ballot) -> [u8] {
  movers = " {ballot.mover} {ballot.seconder} "
  outcome_word(outcome) + " " + id_list(ids) + movers + roll_call_text(ballot.call)
}

spec fn outcome_word(outcome: Result) -> [u8] {
  if outcome is :carried { "CARRIED" } else { "FAILED" }
}

spec fn roll_call_text(call: RollCall) -> [u8] {
  name_list(call.ayes) + " " + name_list(call.noes) + " " + name_list(call.abstainers)
}

pub spec fn name_list(names: [Name]) -> [u8] {
  if names.size == 0 { "-" } else { names.join(",") }
}

pub spec fn id_list(ids: [Int]) -> [u8] {
  if ids.size == 0 { "-" } else { ids.map(id => signed_decimal(id)).join(",") }
}
