fn words_of(text: Str) -> List<Text> { text.words().map(word => copy word) }

fn spliced(start: Int, count: Size, inserted: Str) -> Text {
  splice(words_of("a b c"), start, count, words_of(inserted)).join(" ")
}

test "a splice inserts, appends, replaces or strikes" {
  expect spliced(1, 0, "x") == "x a b c"
  expect spliced(4, 0, "x") == "a b c x"
  expect spliced(2, 1, "x y") == "a x y c"
  expect spliced(2, 2, "") == "a"
  expect spliced(1, 3, "") == ""
}

test "a range lies within the target" {
  (start, count) = each((0, 0), (0, 1), (5, 0), (4, 1), (1, 4), (999_999_999, 999_999_999))
  expect spliced(start, count, "x") fails :range
}
