import ./helpers { expect_replies }

test "a line's bytes and spaces are checked before its command" {
  expect parse("") fails :missing
  expect parse(each(" ", " X", "X ", "X  y", "X\ty", "X\r", "X\u{0}", "X\u{7f}")) fails :malformed
  expect parse([0x58, 0xff]) fails :malformed
  expect parse([0xed, 0xa0, 0x80]) fails :malformed  // A surrogate.
  expect parse([0xc0, 0xaf]) fails :malformed        // An overlong form.
  expect parse(each("open a b", "OPENa", "é", "\u{85}")) fails :unknown_command
}

test "fields are counted before their forms are checked" {
  expect_replies([
    ("OPEN", "ERR MISSING"),
    ("OPEN June", "ERR MISSING"),
    ("OPEN june ann bob", "ERR MALFORMED"),
    ("MOVE june x ann bob", "ERR MISSING"),
    ("MOVE june x ann bob Buy", "ERR MALFORMED"),
    ("AMEND june 1 1 ann bob x", "ERR MISSING"),
    ("AMEND june 1 1 ann bob 1 x", "ERR MALFORMED"),
    ("VOTE june 1 1 - -", "ERR MISSING"),
    ("VOTE june 1 1 - - - -", "ERR MALFORMED"),
    ("VOTE june 1 1 ann,- - -", "ERR MALFORMED"),
    ("CORRECT june 1 1 ann x", "ERR MISSING"),
    ("CORRECT june 1 1 ann 1 x", "ERR MALFORMED"),
    ("CORRECT june 1 1 ann bob 1 1 Buy", "ERR MALFORMED"),
    ("WITHDRAW june 1 1", "ERR MISSING"),
    ("WITHDRAW june 1 1 ann bob", "ERR MALFORMED"),
    ("TABLE june x 1 ann bob - -", "ERR MISSING"),
    ("TABLE june 1 1 ann bob - - - -", "ERR MALFORMED"),
    ("TABLE june 1 1 ann - - - -", "ERR MALFORMED"),
    ("RESUME june x may 1 ann bob - -", "ERR MISSING"),
    ("RESUME june 1 may 1 ann bob - - - -", "ERR MALFORMED"),
    ("RESUME june 1 May 1 ann bob - - -", "ERR MALFORMED"),
    ("ADJOURN june", "ERR MISSING"),
    ("ADJOURN june 1 1", "ERR MALFORMED"),
    ("FLOOR", "ERR MISSING"),
    ("FLOOR june 1", "ERR MALFORMED"),
    ("SHOW june", "ERR MISSING"),
    ("SHOW june 1 1", "ERR MALFORMED"),
    ("ENTRY june", "ERR MISSING"),
    ("ENTRY june 1 1", "ERR MALFORMED"),
    ("WAITING", "ERR MISSING"),
    ("WAITING june 1", "ERR MALFORMED"),
    ("LIST all", "ERR MALFORMED"),
  ])
}

test "a name is 1 to 32 of a-z, 0-9 and hyphen, and starts with a letter" {
  longest = "z" + "9-".repeat(15) + "a"
  expect_replies([("OPEN {longest} a,{longest}", "OK 1")])

  bad = each("{longest}a", "Ann", "1st", "-", "-a", "a_b", "é", "a,", ",a", "a,,b")
  expect parse("OPEN {bad} ann") fails :malformed
  expect parse("OPEN june {bad}") fails :malformed
}

test "a number is 1 to 9 digits, with no leading zero" {
  expect parse("ENTRY june 0") == :query(:entry("june", 0))
  expect parse("ENTRY june 999999999") == :query(:entry("june", 999_999_999))

  bad = each("00", "01", "1000000000", "+1", "-1", "-", "1.0", "1_0", "1a", "١")
  expect parse("ENTRY june {bad}") fails :malformed
}
