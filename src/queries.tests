import ./helpers { expect_replies }

test "LIST names the meetings in the order opened" {
  expect_replies([
    ("LIST", "OK -"),
    ("OPEN june ann", "OK 1"),
    ("OPEN may ann,ann", "ERR DUPLICATE"),
    ("OPEN april ann", "OK 1"),
    ("LIST", "OK june,april"),
  ])
}

test "the first entry has the roll in the order sent" {
  expect_replies([
    ("ENTRY june 1", "ERR NO_MEETING"),
    ("OPEN june cy,ann,bob", "OK 1"),
    ("ENTRY june 1", "OK 1 OPENED cy,ann,bob"),
    ("ENTRY june 0", "ERR NO_ENTRY"),
    ("ENTRY june 2", "ERR NO_ENTRY"),
  ])
}

test "WAITING lists one meeting's tabled main motions, even after it adjourns" {
  expect_replies([
    ("WAITING may", "ERR NO_MEETING"),
    ("OPEN may ann,bob", "OK 1"),
    ("OPEN may-2 ann,bob", "OK 1"),
    ("MOVE may-2 1 ann bob Buy vans", "OK 2 1"),
    ("TABLE may-2 2 1 ann bob ann,bob - -", "OK 3 CARRIED 2 0 0 1"),
    ("MOVE may 1 ann bob Buy buses", "OK 2 1"),
    ("AMEND may 2 1 ann bob 1 1 Sell", "OK 3 2"),
    ("TABLE may 3 1 ann bob ann bob -", "OK 4 FAILED 1 1 0 -"),
    ("WAITING may", "OK -"),
    ("TABLE may 4 1 ann bob ann,bob - -", "OK 5 CARRIED 2 0 0 1,2"),
    ("MOVE may 5 ann bob Buy buses", "OK 6 3"),
    ("TABLE may 6 3 ann bob ann,bob - -", "OK 7 CARRIED 2 0 0 3"),
    ("ADJOURN may 7", "OK 8"),
    ("WAITING may", "OK 1,3"),
    ("WAITING may-2", "OK 1"),
  ])
}
