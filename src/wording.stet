// An item's wording, which is a list of words (R6).
import ./refusal { Refusal }

const max_bytes = 4_000

// Refuses a wording that's over the limit, which counts the spaces between its words.
pub fn check_length(words: [Text]) {
  if words.sum(word => word.size) + words.size - 1 > max_bytes { fail Refusal.too_long }
}
