// Parses a line into a request. These are failures 2 to 6 in SPEC.md.
import ./interface { has_form, is_request, refusal_of_line }
import ./meeting { Change, Proposal }
import ./names { Name }
import ./refusal { Refusal }
import ./voting { Ballot, RollCall }
import ./wording { Edit }

pub type Request = command(Command) | query(Query)

pub type Command =
  | open(meeting: Name, roll: List<Name>)
  | change(meeting: Name, seq: Int, change: Change)

pub type Query =
  | floor(meeting: Name)
  | show(meeting: Name, id: Int)
  | entry(meeting: Name, number: Int)
  | waiting(meeting: Name)
  | list

pub fn parse(line: [u8]) -> Request {
  // A line is refused just when SPEC.md says, and with the first code that applies.
  claim if refusal_of_line(line) is some(refusal) { fails refusal } else { succeeds }

  // A request has just the names, numbers and words that were sent.
  claim if succeeds { is_request(line.parts(' '), result) }
  claim never panics

  fields = split_fields(line)
  arguments = fields[1..]
  match fields[0] {
    "OPEN" => {
      check_count(arguments, 2)
      :command(:open(parse_name(arguments[0]), parse_names(arguments[1])))
    }
    "MOVE" => {
      if arguments.size < 5 { fail Refusal.missing }
      change_request(arguments, :move(parse_proposal(arguments[2], arguments[3], arguments[4..])))
    }
    "AMEND" => {
      if arguments.size < 7 { fail Refusal.missing }
      id = parse_number(arguments[2])
      (mover, seconder) = (parse_name(arguments[3]), parse_name(arguments[4]))
      change_request(arguments, :amend(id, mover, seconder, parse_edit(arguments[5..])))
    }
    "VOTE" => {
      check_count(arguments, 6)
      call = parse_roll_call(arguments[3..])
      change_request(arguments, :vote(parse_number(arguments[2]), call))
    }
    "CORRECT" => {
      if arguments.size < 6 { fail Refusal.missing }
      (id, member) = (parse_number(arguments[2]), parse_name(arguments[3]))
      change_request(arguments, :correct(id, member, parse_edit(arguments[4..])))
    }
    "WITHDRAW" => {
      check_count(arguments, 4)
      change_request(arguments, :withdraw(parse_number(arguments[2]), parse_name(arguments[3])))
    }
    "TABLE" => {
      check_count(arguments, 8)
      change_request(arguments, :table(parse_number(arguments[2]), parse_ballot(arguments[3..])))
    }
    "RESUME" => {
      check_count(arguments, 9)
      (from, id) = (parse_name(arguments[2]), parse_number(arguments[3]))
      change_request(arguments, :resume(from, id, parse_ballot(arguments[4..])))
    }
    "ADJOURN" => {
      check_count(arguments, 2)
      change_request(arguments, :adjourn)
    }
    "FLOOR" => {
      check_count(arguments, 1)
      :query(:floor(parse_name(arguments[0])))
    }
    "SHOW" => {
      check_count(arguments, 2)
      :query(:show(parse_name(arguments[0]), parse_number(arguments[1])))
    }
    "ENTRY" => {
      check_count(arguments, 2)
      :query(:entry(parse_name(arguments[0]), parse_number(arguments[1])))
    }
    "WAITING" => {
      check_count(arguments, 1)
      :query(:waiting(parse_name(arguments[0])))
    }
    "LIST" => {
      check_count(arguments, 0)
      :query(:list)
    }
    else => fail Refusal.unknown_command
  }
}

fn split_fields(line: [u8]) -> List<Str> {
  if line.is_empty() { fail Refusal.missing }
  if line.any(byte => byte < ' ' or byte == 0x7f) { fail Refusal.malformed }
  text = line.utf8() else fail Refusal.malformed
  fields = text.split(' ').list()
  if fields.any(field => field.is_empty()) { fail Refusal.malformed }
  fields
}

fn check_count(arguments: [Str], count: Int) {
  if arguments.size < count { fail Refusal.missing }
  if arguments.size > count { fail Refusal.malformed }
}

// Every change but OPEN begins with the meeting and `seq`.
fn change_request(arguments: [Str], take change: Change) -> Request {
  :command(:change(parse_name(arguments[0]), parse_number(arguments[1]), change))
}

fn parse_proposal(mover: Str, seconder: Str, words: [Str]) -> Proposal {
  Proposal {
    mover: parse_name(mover),
    seconder: parse_name(seconder),
    words: words.map(word => copy word),
  }
}

fn parse_edit(fields: [Str]) -> Edit {
  Edit {
    start: parse_number(fields[0]),
    count: parse_number(fields[1]),
    words: fields[2..].map(word => copy word),
  }
}

fn parse_ballot(fields: [Str]) -> Ballot {
  Ballot {
    mover: parse_name(fields[0]),
    seconder: parse_name(fields[1]),
    call: parse_roll_call(fields[2..]),
  }
}

fn parse_roll_call(fields: [Str]) -> RollCall {
  RollCall {
    ayes: parse_list(fields[0]),
    noes: parse_list(fields[1]),
    abstainers: parse_list(fields[2]),
  }
}

fn parse_number(field: Str) -> Size {
  claim if has_form(field, :number) { succeeds } else { fails :malformed }

  if field.size > 9 or (field.size > 1 and field.starts_with("0")) { fail Refusal.malformed }
  field.parse_digits(10) else fail Refusal.malformed
}

fn parse_name(field: Str) -> Name {
  claim if has_form(field, :name) { succeeds } else { fails :malformed }

  Name.of(field) else fail Refusal.malformed
}

// Parses a list of one or more names.
fn parse_names(field: Str) -> List<Name> {
  claim if has_form(field, :roll) { succeeds } else { fails :malformed }

  field.split(',').list().map(name => parse_name(name))
}

// Parses a list that may be "-", for none.
fn parse_list(field: Str) -> List<Name> {
  claim if has_form(field, :list) { succeeds } else { fails :malformed }

  if field == "-" { [] } else { parse_names(field) }
}
