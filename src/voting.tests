fn call_of(ayes: Str, noes: Str, abstainers: Str) -> RollCall {
  RollCall { ayes: members(ayes), noes: members(noes), abstainers: members(abstainers) }
}

fn members(text: Str) -> List<Name> {
  text.words().map(word => Name.of(word) else panic("not a name"))
}

test "the gate gives the first refusal that applies" {
  roll = members("a b c d")
  expect check_vote([], 1, roll, call_of("z z", "", "")) fails :not_pending
  expect check_vote([1, 3], 2, roll, call_of("z z", "", "")) fails :not_pending
  expect check_vote([1, 3, 4], each(1, 3), roll, call_of("z z", "", "")) fails :amendment_pending(4)
  expect check_vote([1], 1, roll, call_of("a a", "", "z")) fails :not_member
  expect check_vote([1], 1, roll, call_of("a", "", "a")) fails :duplicate
}

test "half of the roll isn't a quorum, and abstainers count toward one" {
  roll = members("a b c d")
  expect check_vote([1], 1, roll, call_of("", "", "")) fails :no_quorum
  expect check_vote([1], 1, roll, call_of("a b", "", "")) fails :no_quorum
  check_vote([1], 1, roll, call_of("", "", "a b c"))
}

test "a vote carries only with more ayes than noes" {
  expect call_of("a", "", "b c").result() == :carried
  expect call_of("a", "b", "c").result() == :failed
  expect call_of("a", "b c", "").result() == :failed
  expect call_of("", "", "a b c").result() == :failed
}
