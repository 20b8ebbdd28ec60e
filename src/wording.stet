// An item's wording, which is a list of words, and the edits that are made to it (R6 and R7).
import ./procedure { is_within_limit }
import ./refusal { Refusal }

const max_bytes = 4_000

// What an amendment or a correction does to its target: it replaces `count` words, from word
// `start` on, with `words`.
pub data Edit { start: Int, count: Size, words: List<Text> }

pub fn Edit.applied_to(self, target: [Text]) -> List<Text> {
  splice(target, @start, @count, @words)
}

// One step of R7's trial. Returns the wording that the target would have.
pub fn Edit.try_on(self, target: [Text]) -> List<Text> {
  words = @applied_to(target)
  if words == target { fail Refusal.no_change }
  check_length(words)
  words
}

// The same for a main motion's wording, which can't be left empty.
pub fn Edit.try_on_motion(self, target: [Text]) -> List<Text> {
  words = @try_on(target)
  if words.is_empty() { fail Refusal.empty }
  words
}

// The edit as the minutes give it (R8). Its range has to be within the target.
pub fn Edit.text(self, target: [Text]) -> Text {
  struck = target[@start - 1..@start - 1 + @count]
  "AT {@start} STRIKE {@count} \"{struck.join(" ")}\" INSERT \"{@words.join(" ")}\""
}

// Replaces `count` words of `target`, from word `start` on. The first word is 1.
pub fn splice(target: [Text], start: Int, count: Size, inserted: [Text]) -> List<Text> {
  // **P2.** It refuses exactly the invalid ranges, and otherwise replaces just the words in range.
  claim succeeds == (start >= 1 and start + count <= target.size + 1)
  claim if fails { fails :range }
  claim if succeeds {
    result == target[..start - 1] + inserted + target[start + count - 1..]
  }

  if start < 1 or start > target.size + 1 - count { fail Refusal.range }
  var words = copy target[..start - 1]
  words.extend(inserted)
  words.extend(target[start - 1 + count..])
  words
}

// Refuses a wording that's over the limit, which counts the spaces between its words.
pub fn check_length(words: [Text]) {
  claim if is_within_limit(words) { succeeds } else { fails :too_long }

  proof joined_size(words)
  var size = -1  // There's no space before the first word.
  for word in words {
    size += 1 + word.size
    if size > max_bytes { fail Refusal.too_long }
  }
}

proof fn joined_size(words: [Text]) {
  claim words.join(" ").size == max(words.sum(word => word.size) + words.size - 1, 0)
}
