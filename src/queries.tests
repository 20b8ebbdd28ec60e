import ./helpers { expect_replies }

test "LIST names the meetings in the order opened" {
  expect_replies([
    ("LIST", "OK -"),
    ("OPEN june ann", "OK 1"),
    ("OPEN may ann,ann", "ERR DUPLICATE"),
    ("OPEN april ann", "OK 1"),
    ("LIST", "OK june,april"),
  ])
}

test "the first entry has the roll in the order sent" {
  expect_replies([
    ("ENTRY june 1", "ERR NO_MEETING"),
    ("OPEN june cy,ann,bob", "OK 1"),
    ("ENTRY june 1", "OK 1 OPENED cy,ann,bob"),
    ("ENTRY june 0", "ERR NO_ENTRY"),
    ("ENTRY june 2", "ERR NO_ENTRY"),
  ])
}
