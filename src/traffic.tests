// Random requests for the model tests. Most are valid, so that meetings get somewhere.
import random { Rng }
import ./model { Model, ModelMeeting }

pub fn next_request(edit rng: Rng, model: Model) -> Text {
  line = well_formed_request(edit rng, model)
  if rng.below(10) == 0 { damaged(edit rng, line) } else { line }
}

fn well_formed_request(edit rng: Rng, model: Model) -> Text {
  // This is mostly one of the newest two meetings, and sometimes an old one that has adjourned.
  adjourned = model.meetings.count((_, meeting) => meeting.is_adjourned)
  name = "m{usually(edit rng, adjourned + rng.below(2))}"
  roll = pick(edit rng, ["ann,bob,cy", "cy,di,bob,ann", "ann,bob,ann"])
  meeting = model.meetings.get(name) else return "OPEN {name} {roll}"

  top = meeting.stack.last()
  head =
    "{if rng.below(50) == 0 { "unopened" } else { name }} {usually(edit rng, meeting.entries.size)}"
  id = usually(edit rng, top?.id else meeting.item_count)
  motion = meeting.stack.first()
  main_id = if rng.below(4) == 0 {
    id
  } else {
    usually(edit rng, motion?.id else meeting.item_count)
  }

  movers = pick(edit rng, ["ann bob", "ann bob", "bob cy", "cy ann", "di bob", "ann ann"])
  match rng.below(150) {
    0 => "ADJOURN {head}"
    1 => "OPEN {name} {roll}"
    2 => "LIST"
    3..=9 => "FLOOR {name}"
    10..=19 => "SHOW {name} {rng.below(meeting.item_count + 2)}"
    20..=24 => "ENTRY {name} {rng.below(meeting.entries.size + 2)}"
    25..=39 => "MOVE {head} {movers} a{words(edit rng)}"
    40..=79 => "AMEND {head} {id} {movers} {edit_of(edit rng, top?.words.size else 0)}"
    80..=94 => "VOTE {head} {id} {roll_call(edit rng, meeting)}"
    95..=104 => "TABLE {head} {main_id} {movers} {roll_call(edit rng, meeting)}"
    105..=107 => "WAITING {name}"
    108..=124 =>
      "RESUME {head} {tabled_motion(edit rng, model, name)} {movers} {roll_call(edit rng, meeting)}"
    125..=144 => {
      mover = motion?.mover else "ann"
      member = pick(edit rng, [mover, mover, mover, mover, "bob", "di"])
      "CORRECT {head} {main_id} {member} {edit_of(edit rng, motion?.words.size else 0)}"
    }
    else => "WITHDRAW {head} {id} {pick(edit rng, ["ann", "bob", "di"])}"
  }
}

// A meeting and an id, which mostly name a motion that's waiting there, if any is.
fn tabled_motion(edit rng: Rng, model: Model, name: Str) -> Text {
  names = model.meetings.keys()
  from = if rng.below(2) == 0 { copy name } else { names[rng.below(names.size)] }
  meeting = model.meetings[from]
  id = rng.choice(meeting.waiting.map(stack => stack[0].id)) else meeting.item_count
  "{if rng.below(50) == 0 { "unopened" } else { from }} {usually(edit rng, id)}"
}

fn pick(edit rng: Rng, choices: [Str]) -> Text { choices[rng.below(choices.size)] }

fn usually(edit rng: Rng, right: Int) -> Int {
  if rng.below(8) == 0 { rng.below(right + 2) } else { right }
}

// A start, a count and any text, for a target with this many words.
fn edit_of(edit rng: Rng, size: Size) -> Text {
  "{usually(edit rng, 1 + rng.below(size + 1))} {rng.below(3)}{words(edit rng)}"
}

// Up to two words, each after a space. With "a", two of the long one make just 4,000 bytes.
fn words(edit rng: Rng) -> Text {
  choices = ["a", "a", "b", "\"", "x".repeat(1_999), "é".repeat(999)].map(word => word[..])
  List.filled_by(rng.below(3), _ => " {pick(edit rng, choices)}").join("")
}

fn roll_call(edit rng: Rng, meeting: ModelMeeting) -> Text {
  var voters = copy meeting.roll, lists: List<List<Text>> = [[], [], [], []]
  if rng.below(8) == 0 { voters.push(pick(edit rng, ["ann", "zed"])) }
  rng.shuffle(edit voters)

  // The fourth list is those who are absent.
  for voter in voters { lists[[0, 0, 1, 2, 3][rng.below(5)]].push(voter) }
  lists[..3].map(list => if list.is_empty() { "-" } else { list.join(",") }).join(" ")
}

// Drops, adds or replaces one field.
fn damaged(edit rng: Rng, line: Str) -> Text {
  var fields = line.split(' ').map(field => copy field)
  at = rng.below(fields.size)
  odd = pick(edit rng, ["", "-", "0", "01", "999999999", "1000000000", "Ann", "a,", "m0", "VOTE"])
  match rng.below(3) {
    0 => _ = fields.remove(at)
    1 => fields.insert(at, odd)
    else => fields[at] = odd
  }

  fields.join(" ")
}
