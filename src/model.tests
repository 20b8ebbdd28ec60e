// A slow, plain model of the server, written from SPEC.md. It must call none of the server's code.
// It leaves out the line's length and encoding, and the limit on meetings, which have plain tests.

pub data Item { id: Int, mover: Text, words: List<Text>, start: Int = 0, count: Int = 0 }

pub data ModelMeeting {
  roll: List<Text>,
  entries: List<Text>,
  stack: List<Item> = [],
  item_count: Int = 0,
  settled: Map<Int, Text> = Map(),  // Each item's status and frozen question.
  waiting: List<List<Item>> = [],   // The stacks that are tabled, in the order tabled.
  is_adjourned: Bool = false,
}

pub data Model { meetings: Map<Text, ModelMeeting> = Map() }

data Refused { code: Text }

fn refuse_if(condition: Bool, code: Str) {
  if condition { fail Refused { code } }
}

// A command's fields: `w` is a name, `n` a number, `r` a roll, and `l` a list that may be empty.
table forms_of(command: Str) -> Str? {
  "OPEN"     => "wr"
  "MOVE"     => "wnww"
  "AMEND"    => "wnnwwnn"
  "VOTE"     => "wnnlll"
  "CORRECT"  => "wnnwnn"
  "WITHDRAW" => "wnnw"
  "TABLE"    => "wnnwwlll"
  "RESUME"   => "wnwnwwlll"
  "ADJOURN"  => "wn"
  "FLOOR"    => "w"
  "SHOW"     => "wn"
  "ENTRY"    => "wn"
  "WAITING"  => "w"
  "LIST"     => ""
  else       => none
}

fn has_form(field: Str, form: u8) -> Bool {
  letters = "abcdefghijklmnopqrstuvwxyz"
  match form {
    'w' => 1 <= field.size <= 32
      and letters.bytes.has(field[0])
      and field.bytes.all(c => letters.bytes.has(c) or c.is_digit() or c == '-')
    'n' => field.to_int() is some(n) and 0 <= n < 1_000_000_000 and "{n}" == field
    'r' => field.split(',').all(name => has_form(name, 'w'))
    else => field == "-" or has_form(field, 'r')
  }
}

fn names_in(list: Str) -> List<Text> {
  if list == "-" { [] } else { list.split(',').map(name => copy name) }
}

fn list_of(items: [Text]) -> Text {
  if items.is_empty() { "-" } else { items.join(",") }
}

fn number(field: Str) -> Int { field.to_int() else panic("its form was checked") }

fn has_twice(names: [Text]) -> Bool { names.any(a => names.count(b => a == b) > 1) }

pub fn Model.reply(edit self, line: Str) -> Text {
  "OK {@answer(line) catch refused { return "ERR {refused.code}" }}"
}

fn Model.answer(edit self, line: Str) -> Text {
  refuse_if(line == "", "MISSING")
  refuse_if(line.starts_with(" ") or line.ends_with(" ") or line.contains("  "), "MALFORMED")
  all_fields = line.split(' ').map(field => copy field)
  (command, fields) = (all_fields[0], all_fields[1..])
  forms = forms_of(command) else fail Refused { code: "UNKNOWN_COMMAND" }
  refuse_if(fields.size < forms.size + if command == "MOVE" { 1 } else { 0 }, "MISSING")
  refuse_if(fields.size > forms.size and command is not "MOVE" | "AMEND" | "CORRECT", "MALFORMED")
  for i, form in forms.bytes { refuse_if(not has_form(fields[i], form), "MALFORMED") }

  if command == "LIST" { return list_of(@meetings.keys()) }
  if command == "OPEN" {
    roll = names_in(fields[1])
    refuse_if(@meetings.has(fields[0]), "EXISTS")
    refuse_if(has_twice(roll), "DUPLICATE")
    refuse_if(roll.size > 100, "FULL")
    @meetings[fields[0]] = ModelMeeting { roll, entries: ["OPENED {fields[1]}"] }
    return "1"
  }

  // A refusal drops this copy.
  var meeting = copy (@meetings.get(fields[0]) else fail Refused { code: "NO_MEETING" })
  if command is "FLOOR" | "SHOW" | "ENTRY" | "WAITING" {
    return meeting.query(command, fields[1..])
  }

  refuse_if(command == "RESUME" and not @meetings.has(fields[2]), "NO_MEETING")
  refuse_if(meeting.is_adjourned, "ADJOURNED")
  refuse_if(number(fields[1]) != meeting.entries.size, "STALE {meeting.entries.size}")
  details = if command == "RESUME" {
    meeting.resume(@meetings[fields[2]], fields[0] == fields[2], fields[2..])
  } else {
    meeting.change(command, fields[2..])
  }

  refuse_if(meeting.entries.size == 2_000 and command != "ADJOURN", "FULL")
  @meetings[fields[0]] = meeting
  if command == "RESUME" and not meeting.stack.is_empty() {
    @meetings[fields[2]].hand_over(number(fields[3]), fields[0], meeting.stack)
  }

  "{meeting.entries.size}{details}"
}

fn ModelMeeting.query(self, command: Str, fields: [Text]) -> Text {
  if command == "FLOOR" {
    states = ["IDLE", "MAIN", "PRIMARY", "SECONDARY"]
    state = if @is_adjourned { "ADJOURNED" } else { states[@stack.size] }
    return "{@entries.size} {state} {@pending_ids()}"
  }

  if command == "WAITING" { return list_of(@waiting.map(stack => "{stack[0].id}")) }

  n = number(fields[0])
  if command == "ENTRY" {
    return "{n} {@entries.get(n - 1) else fail Refused { code: "NO_ENTRY" }}"
  }

  if @stack.find_where(item => item.id == n) is some(at) { return "{n} PENDING {@question(at)}" }
  "{n} {@settled.get(n) else fail Refused { code: "NO_ITEM" }}"
}

// Returns what follows the entry's number in the reply.
fn ModelMeeting.change(edit self, command: Str, fields: [Text]) -> Text {
  if command is "AMEND" | "VOTE" | "CORRECT" | "WITHDRAW" | "TABLE" {
    id = number(fields[0])
    refuse_if(id == 0 or id > @item_count, "NO_ITEM")
    refuse_if(@settled.has(id), "NOT_PENDING")
    names_main = command is "TABLE" | "CORRECT"
    refuse_if(names_main and id != @stack[0].id, "NOT_MAIN")
    refuse_if(not names_main and id != @top().id, "AMENDMENT_PENDING {@top().id}")
  }

  match command {
    "MOVE" => {
      refuse_if(not @stack.is_empty(), "FLOOR_BUSY")
      @push(fields[0], fields[1], 0, 0, fields[2..])
      @entries.push("MOVED {@item_count} {fields[0]} {fields[1]} {@question(0)}")
      " {@item_count}"
    }
    "AMEND" => {
      refuse_if(@stack.size == 3, "TOO_DEEP")
      @push(fields[1], fields[2], number(fields[3]), number(fields[4]), fields[5..])
      try_amendments(@stack)
      question = @question(@stack.size - 1)
      @entries.push("PROPOSED {@item_count} {fields[..3].join(" ")} {question}")
      " {@item_count}"
    }
    "VOTE" => @vote(fields)
    "CORRECT" => @correct(fields)
    "TABLE" => @table(fields)
    "WITHDRAW" => {
      refuse_if(not @roll.has(fields[1]), "NOT_MEMBER")
      refuse_if(fields[1] != @top().mover, "NOT_MOVER")
      question = @settle("WITHDRAWN")
      @entries.push("WITHDRAWN {fields[0]} {fields[1]} {question}")
      ""
    }
    else => {
      @entries.push("ADJOURNED {@pending_ids()}")
      while not @stack.is_empty() { _ = @settle("LAPSED") }
      @is_adjourned = true
      ""
    }
  }
}

// Returns a roll call's result, and its three counts. VOTE has no `movers`.
fn ModelMeeting.count_votes(self, movers: [Text], lists: [Text]) -> (Text, Text) {
  voters = lists.flat_map(list => names_in(list))
  refuse_if((movers + voters).any(name => not @roll.has(name)), "NOT_MEMBER")
  refuse_if(has_twice(movers) or has_twice(voters), "DUPLICATE")
  refuse_if(voters.size <= @roll.size / 2, "NO_QUORUM")

  counts = lists.map(list => names_in(list).size)
  result = if counts[0] > counts[1] { "CARRIED" } else { "FAILED" }
  (result, "{counts[0]} {counts[1]} {counts[2]}")
}

fn ModelMeeting.vote(edit self, fields: [Text]) -> Text {
  (result, counts) = @count_votes([], fields[1..])
  item = @top()
  question = @settle(result)
  if result == "CARRIED" and edit @stack.last() is some(target) {
    target.words = applied(item, target.words)
  }

  @entries.push("VOTED {item.id} {result} {fields[1..].join(" ")} {question}")
  " {result} {counts} {question}"
}

fn ModelMeeting.correct(edit self, fields: [Text]) -> Text {
  (member, start, count) = (fields[1], number(fields[2]), number(fields[3]))
  refuse_if(not @roll.has(member), "NOT_MEMBER")
  refuse_if(member != @stack[0].mover, "NOT_MOVER")
  refuse_if(fields[4..].join(" ").size > 4_000, "TOO_LONG")
  correction = Item { id: 0, mover: member, words: copy fields[4..], start, count }
  as_amended = ModelMeeting { roll: [], entries: [], stack: [@stack[0], correction] }
  try_amendments(as_amended.stack)
  @entries.push("CORRECTED {fields[0]} {member} {as_amended.question(1)}")

  if @stack.size > 1 {
    @stack[1].start = start_after(correction, @stack[1], @stack[0].words.size)
      else fail Refused { code: "AMENDMENT_PENDING {@top().id}" }
  }

  @stack[0].words = applied(correction, @stack[0].words)
  for height in 2..=@stack.size { try_amendments(@stack[..height]) }
  " {@question(0)}"
}

// Labels the motion's words and its end by their positions, corrects the labels, and looks for the
// amendment's among them.
fn start_after(correction: Item, amendment: Item, word_count: Size) -> Int? {
  before = List.filled_by(word_count + 1, i => "{i + 1}")
  after = applied(Item { ..correction, words: List.filled(correction.words.size, "new") }, before)
  if amendment.count == 0 {
    if after.find("{amendment.start}") is some(at) { return at + 1 }
    has_word_before = amendment.start == 1 or after.has("{amendment.start - 1}")
    return if has_word_before { amendment.start } else { none }
  }

  at = try after.find("{amendment.start}")
  named = before[amendment.start - 1..][..amendment.count]
  if after[at..].first_items(amendment.count) == named { at + 1 } else { none }
}

fn ModelMeeting.table(edit self, fields: [Text]) -> Text {
  (result, counts) = @count_votes(fields[1..3], fields[3..])
  question = @question(0)
  var ids = "-"
  if result == "CARRIED" {
    ids = @pending_ids()
    @waiting.push(@stack)
    while not @stack.is_empty() { _ = @settle("TABLED") }
  }

  @entries.push("TABLING {fields[0]} {result} {ids} {fields[1..].join(" ")} {question}")
  " {result} {counts} {ids}"
}

fn ModelMeeting.resume(edit self, from: ModelMeeting, is_same: Bool, fields: [Text]) -> Text {
  id = number(fields[1])
  refuse_if(id == 0 or id > from.item_count, "NO_ITEM")
  tabled = from.waiting.first_where(stack => stack[0].id == id)
    else fail Refused { code: "NOT_TABLED" }
  refuse_if(not is_same and not from.is_adjourned, "STILL_OPEN")
  refuse_if(not @stack.is_empty(), "FLOOR_BUSY")

  (result, counts) = @count_votes(fields[2..4], fields[4..])
  if result == "CARRIED" {
    for item in tabled {
      @item_count += 1
      @stack.push(Item { ..item, id: @item_count })
    }
  }

  (ids, question) = (@pending_ids(), tabled[0].words.join(" "))
  @entries.push("RESUMING {fields[0]} {id} {result} {ids} {fields[2..].join(" ")} {question}")
  " {result} {counts} {ids}"
}

// Notes that the motion `id` and its amendments have become these items of the meeting `name`.
fn ModelMeeting.hand_over(edit self, id: Int, name: Str, resumed: [Item]) {
  at = @waiting.find_where(stack => stack[0].id == id) else panic("it was waiting")
  for i, item in @waiting.remove(at) {
    question = @settled[item.id].trim_prefix("TABLED ")
    @settled[item.id] = "RESUMED {name} {resumed[i].id} {question}"
  }
}

fn ModelMeeting.push(
  edit self,
  mover: Text,
  seconder: Text,
  start: Int,
  count: Int,
  words: [Text],
) {
  refuse_if(not (@roll.has(mover) and @roll.has(seconder)), "NOT_MEMBER")
  refuse_if(mover == seconder, "DUPLICATE")
  refuse_if(words.join(" ").size > 4_000, "TOO_LONG")
  @item_count += 1
  @stack.push(Item { id: @item_count, mover, words: copy words, start, count })
}

// Pops the top item, and returns its question.
fn ModelMeeting.settle(edit self, status: Str) -> Text {
  question = @question(@stack.size - 1)
  @settled[@top().id] = "{status} {question}"
  _ = @stack.pop()
  question
}

fn ModelMeeting.top(self) -> Item { @stack[@stack.size - 1] }

fn ModelMeeting.pending_ids(self) -> Text { list_of(@stack.map(item => "{item.id}")) }

fn ModelMeeting.question(self, at: Int) -> Text {
  item = @stack[at]
  if at == 0 { return item.words.join(" ") }

  var struck = List<Text>()
  for position in item.start..item.start + item.count {
    struck.push(@stack[at - 1].words[position - 1])
  }

  "AT {item.start} STRIKE {item.count} \"{struck.join(" ")}\" INSERT \"{item.words.join(" ")}\""
}

// Applies each amendment to the item below it, from the top down, in a copy of the stack.
fn try_amendments(items: [Item]) {
  var stack = copy items
  for at in reverse 0..stack.size - 1 {
    amendment = stack[at + 1]
    refuse_if(
      amendment.start < 1 or amendment.start + amendment.count > stack[at].words.size + 1,
      "RANGE",
    )
    words = applied(amendment, stack[at].words)
    refuse_if(words == stack[at].words, "NO_CHANGE")
    refuse_if(at == 0 and words.is_empty(), "EMPTY")
    refuse_if(words.join(" ").size > 4_000, "TOO_LONG")
    stack[at].words = words
  }
}

fn applied(amendment: Item, target: [Text]) -> List<Text> {
  var words = copy target
  for _ in 0..amendment.count { _ = words.remove(amendment.start - 1) }
  for i, word in amendment.words { words.insert(amendment.start - 1 + i, word) }
  words
}
