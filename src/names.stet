// The names of meetings and members.

pub type Name = Text where is_name(it)

fn is_name(text: Str) -> Bool {
  1 <= text.size <= 32
    and text[0] is 'a'..='z'
    and text.bytes.all(c => c is 'a'..='z' | '0'..='9' | '-')
}

pub fn has_repeat(names: [Name]) -> Bool {
  claim result == not names.all_distinct(name => name)

  var seen = Set<Name>()
  for name in names {
    if not seen.add(name) { return true }
  }

  false
}
