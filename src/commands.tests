import random
import ./helpers { expect_replies, send }
import ./model { Model }
import ./traffic

fn roll_of(size: Size) -> Text { List.filled_by(size, i => "m{i}").join(",") }

test "OPEN needs an unused name, and a roll of up to 100 different names" {
  expect_replies([
    ("OPEN june ann,bob,ann", "ERR DUPLICATE"),
    ("OPEN june {roll_of(101)}", "ERR FULL"),
    ("OPEN june {roll_of(101)},m0", "ERR DUPLICATE"),
    ("OPEN june {roll_of(100)}", "OK 1"),
    ("OPEN june ann,ann", "ERR EXISTS"),
  ])
}

test "the server holds 10,000 meetings" {
  var state = State.new()
  for i in 0..10_000 { expect send(edit state, "OPEN m{i} ann") == "OK 1" }

  expect send(edit state, "OPEN more ann") == "ERR FULL"
  expect send(edit state, "OPEN more ann,ann") == "ERR DUPLICATE"
  expect send(edit state, "OPEN m0 ann") == "ERR EXISTS"
}

test "MOVE puts a motion on an idle floor, with its text kept byte for byte" {
  expect_replies([
    ("OPEN june ann,bob", "OK 1"),
    ("FLOOR june", "OK 1 IDLE -"),
    ("SHOW june 1", "ERR NO_ITEM"),
    ("MOVE june 1 ann bob Buy \"två\"\u{a0}buses, now.", "OK 2 1"),
    ("FLOOR june", "OK 2 MAIN 1"),
    ("SHOW june 1", "OK 1 PENDING Buy \"två\"\u{a0}buses, now."),
    ("SHOW june 0", "ERR NO_ITEM"),
    ("ENTRY june 2", "OK 2 MOVED 1 ann bob Buy \"två\"\u{a0}buses, now."),
  ])
}

test "MOVE gives the first refusal that applies" {
  too_long = "é".repeat(1_999) + " ab"
  expect_replies([
    ("MOVE june 0 zed zed {too_long}", "ERR NO_MEETING"),
    ("OPEN june ann,bob", "OK 1"),
    ("MOVE june 0 zed zed {too_long}", "ERR STALE 1"),
    ("MOVE june 2 zed zed {too_long}", "ERR STALE 1"),
    ("MOVE june 1 zed zed {too_long}", "ERR NOT_MEMBER"),
    ("MOVE june 1 ann zed {too_long}", "ERR NOT_MEMBER"),
    ("MOVE june 1 zed ann {too_long}", "ERR NOT_MEMBER"),
    ("MOVE june 1 ann ann {too_long}", "ERR DUPLICATE"),
    ("MOVE june 1 ann bob {too_long}", "ERR TOO_LONG"),
    ("MOVE june 1 ann bob {too_long.trim_suffix("b")}", "OK 2 1"),
    ("MOVE june 1 zed zed {too_long}", "ERR STALE 2"),
    ("MOVE june 2 zed zed {too_long}", "ERR FLOOR_BUSY"),
  ])
}

test "a vote settles a motion, and the same text can be moved again under a new id" {
  expect_replies([
    ("OPEN june ann,bob,cy,di", "OK 1"),
    ("MOVE june 1 ann bob Buy buses", "OK 2 1"),
    ("VOTE june 2 1 cy ann bob", "OK 3 FAILED 1 1 1 Buy buses"),
    ("FLOOR june", "OK 3 IDLE -"),
    ("MOVE june 3 ann bob Buy buses", "OK 4 2"),
    ("VOTE june 4 2 di,ann,cy bob -", "OK 5 CARRIED 3 1 0 Buy buses"),
    ("SHOW june 1", "OK 1 FAILED Buy buses"),
    ("SHOW june 2", "OK 2 CARRIED Buy buses"),
    ("SHOW june 3", "ERR NO_ITEM"),
    ("ENTRY june 5", "OK 5 VOTED 2 CARRIED di,ann,cy bob - Buy buses"),
  ])
}

test "a refused vote leaves its item pending, and a repeated one doesn't count twice" {
  expect_replies([
    ("OPEN june ann,bob,cy", "OK 1"),
    ("MOVE june 1 ann bob Buy buses", "OK 2 1"),
    ("VOTE june 2 0 zed zed -", "ERR NO_ITEM"),
    ("VOTE june 2 2 zed zed -", "ERR NO_ITEM"),
    ("VOTE june 2 1 zed zed -", "ERR NOT_MEMBER"),
    ("VOTE june 2 1 ann ann -", "ERR DUPLICATE"),
    ("VOTE june 2 1 ann - -", "ERR NO_QUORUM"),
    ("FLOOR june", "OK 2 MAIN 1"),
    ("VOTE june 2 1 ann,bob - -", "OK 3 CARRIED 2 0 0 Buy buses"),
    ("VOTE june 2 1 ann,bob - -", "ERR STALE 3"),
    ("VOTE june 3 1 ann,bob - -", "ERR NOT_PENDING"),
  ])
}

test "only its mover can withdraw an item" {
  expect_replies([
    ("OPEN june ann,bob", "OK 1"),
    ("MOVE june 1 ann bob Buy buses", "OK 2 1"),
    ("WITHDRAW june 2 2 zed", "ERR NO_ITEM"),
    ("WITHDRAW june 2 1 zed", "ERR NOT_MEMBER"),
    ("WITHDRAW june 2 1 bob", "ERR NOT_MOVER"),
    ("WITHDRAW june 2 1 ann", "OK 3"),
    ("WITHDRAW june 3 1 zed", "ERR NOT_PENDING"),
    ("FLOOR june", "OK 3 IDLE -"),
    ("SHOW june 1", "OK 1 WITHDRAWN Buy buses"),
    ("ENTRY june 3", "OK 3 WITHDRAWN 1 ann Buy buses"),
  ])
}

test "an adjourned meeting answers queries and refuses changes" {
  expect_replies([
    ("OPEN june ann,bob", "OK 1"),
    ("OPEN july ann,bob", "OK 1"),
    ("MOVE june 1 ann bob Buy buses", "OK 2 1"),
    ("ADJOURN june 1", "ERR STALE 2"),
    ("ADJOURN june 2", "OK 3"),
    ("ADJOURN june 3", "ERR ADJOURNED"),
    ("VOTE june 0 1 ann,bob - -", "ERR ADJOURNED"),
    ("FLOOR june", "OK 3 ADJOURNED -"),
    ("SHOW june 1", "OK 1 LAPSED Buy buses"),
    ("ENTRY june 3", "OK 3 ADJOURNED 1"),
    ("SHOW july 1", "ERR NO_ITEM"),
    ("ADJOURN july 1", "OK 2"),
    ("ENTRY july 2", "OK 2 ADJOURNED -"),
  ])
}

test "only ADJOURN may add entry 2,000" {
  var state = State.new()
  expect send(edit state, "OPEN june ann,bob") == "OK 1"
  for id in 1..=999 {
    expect send(edit state, "MOVE june {2 * id - 1} ann bob Buy") == "OK {2 * id} {id}"
    expect send(edit state, "WITHDRAW june {2 * id} {id} ann") == "OK {2 * id + 1}"
  }

  expect send(edit state, "MOVE june 1999 ann ann Buy") == "ERR DUPLICATE"
  expect send(edit state, "MOVE june 1999 ann bob Buy") == "ERR FULL"
  expect send(edit state, "FLOOR june") == "OK 1999 IDLE -"
  expect send(edit state, "ADJOURN june 1999") == "OK 2000"
  for id in 1..=999 {
    expect send(edit state, "SHOW june {id}") == "OK {id} WITHDRAWN Buy"
  }
}

test "the examples in SPEC.md" {
  expect_replies([
    ("OPEN june ann,bob,cy", "OK 1"),
    ("MOVE june 1 ann bob Buy two buses", "OK 2 1"),
    ("AMEND june 2 1 bob cy 2 1 three", "OK 3 2"),
    ("VOTE june 3 1 ann,bob,cy - -", "ERR AMENDMENT_PENDING 2"),
    ("VOTE june 3 2 bob - cy", `OK 4 CARRIED 1 0 1 AT 2 STRIKE 1 "two" INSERT "three"`),
    ("SHOW june 1", "OK 1 PENDING Buy three buses"),
    ("FLOOR june", "OK 4 MAIN 1"),
    ("AMEND june 4 1 cy ann 4 0 today", "OK 5 3"),
    ("AMEND june 5 3 ann bob 1 1", "ERR NO_CHANGE"),
    ("ADJOURN june 5", "OK 6"),
    ("ENTRY june 6", "OK 6 ADJOURNED 1,3"),
  ])
}

test "AMEND gives the first refusal that applies" {
  longest = "x".repeat(4_000)
  expect_replies([
    ("OPEN june ann,bob", "OK 1"),
    ("MOVE june 1 ann bob Buy buses", "OK 2 1"),
    ("AMEND june 2 2 zed zed 0 0 {longest}x", "ERR NO_ITEM"),
    ("AMEND june 2 1 zed zed 0 0 {longest}x", "ERR NOT_MEMBER"),
    ("AMEND june 2 1 ann ann 0 0 {longest}x", "ERR DUPLICATE"),
    ("AMEND june 2 1 ann bob 0 0 {longest}x", "ERR TOO_LONG"),
    ("AMEND june 2 1 ann bob 0 0 {longest}", "ERR RANGE"),
    ("AMEND june 2 1 ann bob 1 1 {longest}", "ERR TOO_LONG"),
    ("AMEND june 2 1 ann bob 1 1 Buy", "ERR NO_CHANGE"),
    ("AMEND june 2 1 ann bob 1 0", "ERR NO_CHANGE"),
    ("AMEND june 2 1 ann bob 1 2", "ERR EMPTY"),
    ("AMEND june 2 1 ann bob 1 2 {longest}", "OK 3 2"),
    ("AMEND june 3 2 ann bob 1 1 Walk", "OK 4 3"),
    ("AMEND june 4 2 zed zed 0 0", "ERR AMENDMENT_PENDING 3"),
    ("AMEND june 4 3 zed zed 0 0", "ERR TOO_DEEP"),
  ])
}

test "a secondary amendment is tried on the primary, and then on the main motion" {
  word = "x".repeat(3_995)
  expect_replies([
    ("OPEN june ann,bob", "OK 1"),
    ("MOVE june 1 ann bob Buy buses", "OK 2 1"),
    ("AMEND june 2 1 ann bob 1 2 Walk", "OK 3 2"),
    ("AMEND june 3 2 ann bob 3 0 far", "ERR RANGE"),
    ("AMEND june 3 2 ann bob 1 1 Walk", "ERR NO_CHANGE"),
    ("AMEND june 3 2 ann bob 1 1 Buy buses", "ERR NO_CHANGE"),
    ("AMEND june 3 2 ann bob 1 1", "ERR EMPTY"),
    ("AMEND june 3 2 ann bob 2 0 {word}x", "ERR TOO_LONG"),
    ("WITHDRAW june 3 2 ann", "OK 4"),
    ("AMEND june 4 1 ann bob 2 1 a", "OK 5 3"),
    ("AMEND june 5 3 ann bob 2 0 {word}", "ERR TOO_LONG"),
    ("AMEND june 5 3 ann bob 2 0 {word.trim_suffix("x")}", "OK 6 4"),
  ])
}

test "a question is frozen when its item leaves the stack, and only a carried one applies" {
  expect_replies([
    ("OPEN june ann,bob", "OK 1"),
    ("MOVE june 1 ann bob Buy two buses", "OK 2 1"),
    ("AMEND june 2 1 bob ann 2 1", "OK 3 2"),
    (`AMEND june 3 2 ann bob 1 0 "six"`, "OK 4 3"),
    ("FLOOR june", "OK 4 SECONDARY 1,2,3"),
    ("WITHDRAW june 4 3 bob", "ERR NOT_MOVER"),
    ("VOTE june 4 3 ann,bob - -", `OK 5 CARRIED 2 0 0 AT 1 STRIKE 0 "" INSERT ""six""`),
    ("ENTRY june 3", `OK 3 PROPOSED 2 1 bob ann AT 2 STRIKE 1 "two" INSERT ""`),
    ("VOTE june 5 2 ann bob -", `OK 6 FAILED 1 1 0 AT 2 STRIKE 1 "two" INSERT ""six""`),
    ("AMEND june 6 1 bob ann 1 2 Sell", "OK 7 4"),
    ("VOTE june 7 4 ann - bob", `OK 8 CARRIED 1 0 1 AT 1 STRIKE 2 "Buy two" INSERT "Sell"`),
    ("AMEND june 8 1 bob ann 2 1 vans", "OK 9 5"),
    ("ADJOURN june 9", "OK 10"),
    ("SHOW june 1", "OK 1 LAPSED Sell buses"),
    ("SHOW june 2", `OK 2 FAILED AT 2 STRIKE 1 "two" INSERT ""six""`),
    ("SHOW june 5", `OK 5 LAPSED AT 2 STRIKE 1 "buses" INSERT "vans"`),
  ])
}

test "TABLE takes the whole stack off the floor, and decides none of it" {
  expect_replies([
    ("OPEN june ann,bob,cy", "OK 1"),
    ("MOVE june 1 ann bob Buy two buses", "OK 2 1"),
    ("AMEND june 2 1 bob cy 2 1 three", "OK 3 2"),
    ("AMEND june 3 2 cy ann 2 0 electric", "OK 4 3"),
    ("TABLE june 4 1 cy ann cy - ann", "OK 5 CARRIED 1 0 1 1,2,3"),
    ("FLOOR june", "OK 5 IDLE -"),
    ("ENTRY june 5", "OK 5 TABLING 1 CARRIED 1,2,3 cy ann cy - ann Buy two buses"),
    ("VOTE june 5 3 ann,bob - -", "ERR NOT_PENDING"),
    ("AMEND june 5 2 ann bob 1 1 six", "ERR NOT_PENDING"),
    ("WITHDRAW june 5 1 ann", "ERR NOT_PENDING"),
    ("TABLE june 5 1 cy ann cy - ann", "ERR NOT_PENDING"),
    ("MOVE june 5 ann bob Sell vans", "OK 6 4"),
    ("ADJOURN june 6", "OK 7"),
    ("ENTRY june 7", "OK 7 ADJOURNED 4"),
    ("SHOW june 1", "OK 1 TABLED Buy two buses"),
    ("SHOW june 2", `OK 2 TABLED AT 2 STRIKE 1 "two" INSERT "three"`),
    ("SHOW june 3", `OK 3 TABLED AT 2 STRIKE 0 "" INSERT "electric"`),
  ])
}

test "TABLE gives the first refusal that applies, and a failed one only adds its entry" {
  expect_replies([
    ("OPEN june ann,bob,cy", "OK 1"),
    ("MOVE june 1 ann bob Buy two buses", "OK 2 1"),
    ("AMEND june 2 1 bob cy 2 1 three", "OK 3 2"),
    ("AMEND june 3 2 cy ann 2 0 electric", "OK 4 3"),
    ("TABLE june 3 4 zed zed - - -", "ERR STALE 4"),
    ("TABLE june 4 4 zed zed - - -", "ERR NO_ITEM"),
    ("TABLE june 4 3 zed zed - - -", "ERR NOT_MAIN"),
    ("TABLE june 4 2 zed zed - - -", "ERR NOT_MAIN"),
    ("TABLE june 4 1 zed ann ann ann -", "ERR NOT_MEMBER"),
    ("TABLE june 4 1 ann zed ann ann -", "ERR NOT_MEMBER"),
    ("TABLE june 4 1 ann ann zed - -", "ERR NOT_MEMBER"),
    ("TABLE june 4 1 ann ann - - -", "ERR DUPLICATE"),
    ("TABLE june 4 1 ann bob cy - cy", "ERR DUPLICATE"),
    ("TABLE june 4 1 ann bob cy - -", "ERR NO_QUORUM"),
    ("TABLE june 4 1 ann bob ann bob cy", "OK 5 FAILED 1 1 1 -"),
    ("ENTRY june 5", "OK 5 TABLING 1 FAILED - ann bob ann bob cy Buy two buses"),
    ("FLOOR june", "OK 5 SECONDARY 1,2,3"),
    ("SHOW june 1", "OK 1 PENDING Buy two buses"),
  ])
}

test "RESUME brings a stack back under new ids, with its amendments to be settled first" {
  expect_replies([
    ("OPEN june ann,bob,cy", "OK 1"),
    ("MOVE june 1 ann bob Buy two buses", "OK 2 1"),
    ("AMEND june 2 1 bob cy 1 1 Sell", "OK 3 2"),
    ("VOTE june 3 2 ann,bob - -", `OK 4 CARRIED 2 0 0 AT 1 STRIKE 1 "Buy" INSERT "Sell"`),
    ("AMEND june 4 1 bob cy 2 1 three", "OK 5 3"),
    ("AMEND june 5 3 cy ann 2 0 old", "OK 6 4"),
    ("TABLE june 6 1 cy ann ann,cy - -", "OK 7 CARRIED 2 0 0 1,3,4"),
    ("RESUME june 7 june 1 bob cy bob - cy", "OK 8 CARRIED 1 0 1 5,6,7"),
    ("ENTRY june 8", "OK 8 RESUMING june 1 CARRIED 5,6,7 bob cy bob - cy Sell two buses"),
    ("WAITING june", "OK -"),
    ("FLOOR june", "OK 8 SECONDARY 5,6,7"),
    ("VOTE june 8 5 ann,bob - -", "ERR AMENDMENT_PENDING 7"),
    ("VOTE june 8 4 ann,bob - -", "ERR NOT_PENDING"),
    ("VOTE june 8 7 ann,bob - -", `OK 9 CARRIED 2 0 0 AT 2 STRIKE 0 "" INSERT "old"`),
    ("TABLE june 9 5 cy ann ann,cy - -", "OK 10 CARRIED 2 0 0 5,6"),
    ("RESUME june 10 june 1 bob cy bob - cy", "ERR NOT_TABLED"),
    ("RESUME june 10 june 5 bob cy bob - cy", "OK 11 CARRIED 1 0 1 8,9"),
    ("ADJOURN june 11", "OK 12"),
    ("SHOW june 1", "OK 1 RESUMED june 5 Sell two buses"),
    ("SHOW june 3", `OK 3 RESUMED june 6 AT 2 STRIKE 1 "two" INSERT "three"`),
    ("SHOW june 4", `OK 4 RESUMED june 7 AT 2 STRIKE 0 "" INSERT "old"`),
    ("SHOW june 6", `OK 6 RESUMED june 9 AT 2 STRIKE 1 "two" INSERT "three old"`),
    ("SHOW june 9", `OK 9 LAPSED AT 2 STRIKE 1 "two" INSERT "three old"`),
  ])
}

test "RESUME gives the first refusal that applies, and a failed one only adds its entry" {
  expect_replies([
    ("OPEN june ann,bob", "OK 1"),
    ("MOVE june 1 ann bob Buy buses", "OK 2 1"),
    ("AMEND june 2 1 bob ann 2 1 vans", "OK 3 2"),
    ("TABLE june 3 1 ann bob ann,bob - -", "OK 4 CARRIED 2 0 0 1,2"),
    ("MOVE june 4 ann bob Walk", "OK 5 3"),
    ("RESUME july 0 june 4 ann ann - - -", "ERR NO_MEETING"),
    ("OPEN july cy,di", "OK 1"),
    ("MOVE july 1 cy di Cycle", "OK 2 1"),
    ("RESUME july 0 may 4 ann ann - - -", "ERR NO_MEETING"),
    ("RESUME july 5 june 4 ann ann - - -", "ERR STALE 2"),
    ("RESUME july 2 june 4 ann ann - - -", "ERR NO_ITEM"),
    ("RESUME july 2 june 0 ann ann - - -", "ERR NO_ITEM"),
    ("RESUME july 2 june 3 ann ann - - -", "ERR NOT_TABLED"),
    ("RESUME july 2 june 2 ann ann - - -", "ERR NOT_TABLED"),
    ("RESUME july 2 june 1 ann ann - - -", "ERR STILL_OPEN"),
    ("ADJOURN june 5", "OK 6"),
    ("RESUME june 6 may 1 ann ann - - -", "ERR NO_MEETING"),
    ("RESUME june 6 june 1 ann ann - - -", "ERR ADJOURNED"),
    ("RESUME july 2 june 1 ann ann - - -", "ERR FLOOR_BUSY"),
    ("WITHDRAW july 2 1 cy", "OK 3"),
    ("RESUME july 3 june 1 ann cy cy,di - -", "ERR NOT_MEMBER"),
    ("RESUME july 3 june 1 cy cy ann,bob - -", "ERR NOT_MEMBER"),
    ("RESUME july 3 june 1 cy cy - - -", "ERR DUPLICATE"),
    ("RESUME july 3 june 1 cy di cy - -", "ERR NO_QUORUM"),
    ("RESUME july 3 june 1 cy di - - cy,di", "OK 4 FAILED 0 0 2 -"),
    ("ENTRY july 4", "OK 4 RESUMING june 1 FAILED - cy di - - cy,di Buy buses"),
    ("FLOOR july", "OK 4 IDLE -"),
    ("WAITING june", "OK 1"),
    ("SHOW june 1", "OK 1 TABLED Buy buses"),
    ("RESUME july 4 june 1 cy di cy,di - -", "OK 5 CARRIED 2 0 0 2,3"),
  ])
}

test "a resumed item keeps its mover, who may not be on the new roll" {
  expect_replies([
    ("OPEN june ann,bob", "OK 1"),
    ("MOVE june 1 ann bob Buy buses", "OK 2 1"),
    ("AMEND june 2 1 bob ann 2 1 vans", "OK 3 2"),
    ("TABLE june 3 1 ann bob ann,bob - -", "OK 4 CARRIED 2 0 0 1,2"),
    ("ADJOURN june 4", "OK 5"),
    ("OPEN july bob,cy", "OK 1"),
    ("RESUME july 1 june 1 cy bob bob,cy - -", "OK 2 CARRIED 2 0 0 1,2"),
    ("FLOOR june", "OK 5 ADJOURNED -"),
    ("ENTRY june 6", "ERR NO_ENTRY"),
    ("WITHDRAW july 2 2 cy", "ERR NOT_MOVER"),
    ("WITHDRAW july 2 2 bob", "OK 3"),
    ("WITHDRAW july 3 1 ann", "ERR NOT_MEMBER"),
    ("WITHDRAW july 3 1 cy", "ERR NOT_MOVER"),
    ("MOVE july 3 bob cy Walk", "ERR FLOOR_BUSY"),
  ])
}

test "a meeting's ids may pass its entries, and a full meeting's motion can be resumed elsewhere" {
  var state = State.new()
  expect send(edit state, "OPEN june ann,bob") == "OK 1"
  expect send(edit state, "MOVE june 1 ann bob Buy") == "OK 2 1"
  expect send(edit state, "AMEND june 2 1 ann bob 2 0 buses") == "OK 3 2"
  expect send(edit state, "AMEND june 3 2 ann bob 1 0 six") == "OK 4 3"
  ballot = "ann bob ann,bob - -"
  for round in 0..=997 {
    (seq, id) = (2 * round + 4, 3 * round + 1)
    expect send(edit state, "TABLE june {seq} {id} {ballot}")
      == "OK {seq + 1} CARRIED 2 0 0 {id},{id + 1},{id + 2}"
    expect send(edit state, "RESUME june {seq + 1} june {id} {ballot}")
      == if round < 997 {
        "OK {seq + 2} CARRIED 2 0 0 {id + 3},{id + 4},{id + 5}"
      } else {
        "ERR FULL"
      }
  }

  expect send(edit state, "RESUME june 1999 june 2992 ann bob - ann,bob -") == "ERR FULL"
  expect send(edit state, "ADJOURN june 1999") == "OK 2000"
  expect send(edit state, "OPEN july ann,bob") == "OK 1"
  expect send(edit state, "RESUME july 1 june 2992 {ballot}") == "OK 2 CARRIED 2 0 0 1,2,3"
}

test "CORRECT replaces, adds or drops words, and the motion stays pending under its id" {
  expect_replies([
    ("OPEN june ann,bob", "OK 1"),
    ("MOVE june 1 ann bob By two two buses", "OK 2 1"),
    ("CORRECT june 2 1 ann 1 1 Buy", "OK 3 Buy two two buses"),
    ("CORRECT june 3 1 ann 2 1", "OK 4 Buy two buses"),
    ("CORRECT june 3 1 ann 2 1", "ERR STALE 4"),
    (`CORRECT june 4 1 ann 4 0 for "Åby"`, `OK 5 Buy two buses for "Åby"`),
    ("FLOOR june", "OK 5 MAIN 1"),
    ("SHOW june 1", `OK 1 PENDING Buy two buses for "Åby"`),
    ("ENTRY june 2", "OK 2 MOVED 1 ann bob By two two buses"),
    ("ENTRY june 3", `OK 3 CORRECTED 1 ann AT 1 STRIKE 1 "By" INSERT "Buy"`),
    ("ENTRY june 4", `OK 4 CORRECTED 1 ann AT 2 STRIKE 1 "two" INSERT ""`),
    ("ENTRY june 5", `OK 5 CORRECTED 1 ann AT 4 STRIKE 0 "" INSERT "for "Åby""`),
    ("VOTE june 2 1 ann,bob - -", "ERR STALE 5"),
    ("VOTE june 5 1 ann,bob - -", `OK 6 CARRIED 2 0 0 Buy two buses for "Åby"`),
    ("MOVE june 6 ann bob Walk", "OK 7 2"),
  ])
}

test "CORRECT gives the first refusal that applies" {
  longest = "x".repeat(4_000)
  expect_replies([
    ("CORRECT june 0 3 zed 0 0 {longest}x", "ERR NO_MEETING"),
    ("OPEN june ann,bob", "OK 1"),
    ("MOVE june 1 ann bob Buy buses", "OK 2 1"),
    ("AMEND june 2 1 bob ann 2 1 vans", "OK 3 2"),
    ("CORRECT june 2 3 zed 0 0 {longest}x", "ERR STALE 3"),
    ("CORRECT june 3 3 zed 0 0 {longest}x", "ERR NO_ITEM"),
    ("CORRECT june 3 2 zed 0 0 {longest}x", "ERR NOT_MAIN"),
    ("CORRECT june 3 1 zed 0 0 {longest}x", "ERR NOT_MEMBER"),
    ("CORRECT june 3 1 bob 0 0 {longest}x", "ERR NOT_MOVER"),
    ("CORRECT june 3 1 ann 0 0 {longest}x", "ERR TOO_LONG"),
    ("CORRECT june 3 1 ann 0 0 {longest}", "ERR RANGE"),
    ("CORRECT june 3 1 ann 2 2 {longest}", "ERR RANGE"),
    ("CORRECT june 3 1 ann 2 1 {longest}", "ERR TOO_LONG"),
    ("CORRECT june 3 1 ann 2 1 buses", "ERR NO_CHANGE"),
    ("CORRECT june 3 1 ann 1 0", "ERR NO_CHANGE"),
    ("CORRECT june 3 1 ann 1 2", "ERR EMPTY"),
    ("CORRECT june 3 1 ann 1 2 {longest}", "ERR AMENDMENT_PENDING 2"),
    ("WITHDRAW june 3 2 bob", "OK 4"),
    ("CORRECT june 4 2 zed 0 0", "ERR NOT_PENDING"),
    ("CORRECT june 4 1 ann 1 2 {longest}", "OK 5 {longest}"),
    ("ADJOURN june 5", "OK 6"),
    ("CORRECT june 0 3 zed 0 0", "ERR ADJOURNED"),
  ])
}

test "a motion is tabled as corrected, and once it's resumed only its first mover corrects it" {
  expect_replies([
    ("OPEN june ann,bob", "OK 1"),
    ("MOVE june 1 ann bob By busses", "OK 2 1"),
    ("CORRECT june 2 1 ann 1 1 Buy", "OK 3 Buy busses"),
    ("TABLE june 3 1 bob ann ann,bob - -", "OK 4 CARRIED 2 0 0 1"),
    ("ENTRY june 4", "OK 4 TABLING 1 CARRIED 1 bob ann ann,bob - - Buy busses"),
    ("CORRECT june 4 1 ann 2 1 buses", "ERR NOT_PENDING"),
    ("RESUME june 4 june 1 bob ann ann,bob - -", "OK 5 CARRIED 2 0 0 2"),
    ("CORRECT june 5 1 ann 2 1 buses", "ERR NOT_PENDING"),
    ("CORRECT june 5 2 bob 2 1 buses", "ERR NOT_MOVER"),
    ("CORRECT june 5 2 ann 2 1 buses", "OK 6 Buy buses"),
    ("SHOW june 1", "OK 1 RESUMED june 2 Buy busses"),
    ("TABLE june 6 2 bob ann ann,bob - -", "OK 7 CARRIED 2 0 0 2"),
    ("ADJOURN june 7", "OK 8"),
    ("OPEN july bob,cy", "OK 1"),
    ("RESUME july 1 june 2 cy bob bob,cy - -", "OK 2 CARRIED 2 0 0 1"),
    ("CORRECT july 2 1 ann 2 1 vans", "ERR NOT_MEMBER"),
    ("CORRECT july 2 1 cy 2 1 vans", "ERR NOT_MOVER"),
  ])
}

test "a pending amendment keeps to its words, whatever is corrected on either side of them" {
  (correction, corrected, start, amended) = each(
    ("1 1 x", "x b c d e", 3, "x b NEW e"),
    ("1 2", "c d e", 1, "NEW e"),
    ("2 1 x y z", "a x y z c d e", 5, "a x y z NEW e"),
    ("3 0 x", "a b x c d e", 4, "a b x NEW e"),
    ("5 0 x", "a b c d x e", 3, "a b NEW x e"),
    ("5 1", "a b c d", 3, "a b NEW"),
  )
  question = "AT {start} STRIKE 2 \"c d\" INSERT \"NEW\""
  expect_replies([
    ("OPEN june ann,bob", "OK 1"),
    ("MOVE june 1 ann bob a b c d e", "OK 2 1"),
    ("AMEND june 2 1 bob ann 3 2 OLD", "OK 3 2"),
    ("AMEND june 3 2 bob ann 1 1 NEW", "OK 4 3"),
    ("CORRECT june 4 1 ann {correction}", "OK 5 {corrected}"),
    ("FLOOR june", "OK 5 SECONDARY 1,2,3"),
    ("VOTE june 5 3 ann,bob - -", `OK 6 CARRIED 2 0 0 AT 1 STRIKE 1 "OLD" INSERT "NEW"`),
    ("VOTE june 6 2 ann,bob - -", "OK 7 CARRIED 2 0 0 {question}"),
    ("SHOW june 1", "OK 1 PENDING {amended}"),
    ("ENTRY june 3", `OK 3 PROPOSED 2 1 bob ann AT 3 STRIKE 2 "c d" INSERT "OLD"`),
  ])
}

test "a correction that overlaps a pending amendment's words waits until that is settled" {
  correction = each("2 2 x y", "3 1 x", "3 2", "4 0 x", "4 2 x", "1 5 x b c d e")
  expect_replies([
    ("OPEN june ann,bob", "OK 1"),
    ("MOVE june 1 ann bob a b c d e", "OK 2 1"),
    ("AMEND june 2 1 bob ann 3 2 OLD", "OK 3 2"),
    ("CORRECT june 3 1 ann {correction}", "ERR AMENDMENT_PENDING 2"),
    ("AMEND june 3 2 bob ann 1 1 NEW", "OK 4 3"),
    ("CORRECT june 4 1 ann {correction}", "ERR AMENDMENT_PENDING 3"),
    ("CORRECT june 4 3 bob 1 1 x", "ERR NOT_MAIN"),
    ("SHOW june 1", "OK 1 PENDING a b c d e"),
  ])
}

test "a pending insertion keeps its place between two words, and one at the end stays last" {
  expect_replies([
    ("OPEN june ann,bob", "OK 1"),
    ("MOVE june 1 ann bob Buy busses", "OK 2 1"),
    ("AMEND june 2 1 bob ann 2 0 red", "OK 3 2"),
    ("CORRECT june 3 1 ann 1 2 Sell", "ERR AMENDMENT_PENDING 2"),
    ("CORRECT june 3 1 ann 2 0 two", "OK 4 Buy two busses"),
    ("CORRECT june 4 1 ann 3 1 buses", "OK 5 Buy two buses"),
    ("VOTE june 5 2 ann,bob - -", `OK 6 CARRIED 2 0 0 AT 3 STRIKE 0 "" INSERT "red"`),
    ("AMEND june 6 1 bob ann 5 0 today", "OK 7 3"),
    ("CORRECT june 7 1 ann 5 0 here", "OK 8 Buy two red buses here"),
    ("VOTE june 8 3 ann,bob - -", `OK 9 CARRIED 2 0 0 AT 6 STRIKE 0 "" INSERT "today"`),
    ("SHOW june 1", "OK 1 PENDING Buy two red buses here today"),
  ])
}

test "no correction lets the pending amendments empty the motion" {
  expect_replies([
    ("OPEN june ann,bob", "OK 1"),
    ("MOVE june 1 ann bob Walk Walk", "OK 2 1"),
    ("AMEND june 2 1 bob ann 2 1", "OK 3 2"),
    ("CORRECT june 3 1 ann 1 1", "ERR EMPTY"),
    ("AMEND june 3 2 bob ann 1 0 far", "OK 4 3"),
    ("CORRECT june 4 1 ann 1 1", "ERR EMPTY"),  // The secondary may fail.
    ("VOTE june 4 3 ann,bob - -", `OK 5 CARRIED 2 0 0 AT 1 STRIKE 0 "" INSERT "far"`),
    ("AMEND june 5 2 bob ann 1 1", "OK 6 4"),
    ("CORRECT june 6 1 ann 1 1", "ERR EMPTY"),  // This one may carry.
    ("WITHDRAW june 6 4 bob", "OK 7"),
    ("CORRECT june 7 1 ann 1 1", "OK 8 Walk"),
  ])
}

test "no correction lets the pending amendments take the motion past 4,000 bytes" {
  word = "x".repeat(3_994)
  (primary, secondary) = each((word[..], "y"), ("y", word[..]))
  expect_replies([
    ("OPEN june ann,bob", "OK 1"),
    ("MOVE june 1 ann bob Buy buses", "OK 2 1"),
    ("AMEND june 2 1 bob ann 2 1 {primary}", "OK 3 2"),
    ("AMEND june 3 2 bob ann 1 1 {secondary}", "OK 4 3"),
    ("CORRECT june 4 1 ann 1 1 Borrow", "ERR TOO_LONG"),
    ("CORRECT june 4 1 ann 1 1 Lease", "OK 5 Lease buses"),
  ])
}

test "a motion can be corrected until the minutes are full" {
  var state = State.new()
  expect send(edit state, "OPEN june ann,bob") == "OK 1"
  expect send(edit state, "MOVE june 1 ann bob Buy buses") == "OK 2 1"
  for seq in 2..1_999 {
    expect send(edit state, "CORRECT june {seq} 1 ann 2 1 {seq}") == "OK {seq + 1} Buy {seq}"
  }

  expect send(edit state, "CORRECT june 1999 1 ann 1 2") == "ERR EMPTY"
  expect send(edit state, "CORRECT june 1999 1 ann 2 1 buses") == "ERR FULL"
  expect send(edit state, "ADJOURN june 1999") == "OK 2000"
  expect send(edit state, "SHOW june 1") == "OK 1 LAPSED Buy 1998"
}

// Sends random requests to a State and to the model, and returns the replies, on which they agreed.
fn compare_with_model(seed: u64, request_count: Size) -> List<Text> {
  var rng = random.new(seed), state = State.new(), model = Model {}, replies = List<Text>()
  for _ in 0..request_count {
    request = traffic.next_request(edit rng, model)
    reply = send(edit state, request)
    expect (request, reply) == (request, model.reply(request))
    expect state.meeting_names().all(name => state.meeting(name).floor.pending_ids().size <= 3)
    replies.push(reply)
  }

  replies
}

test "replies agree with the model, and no stack holds more than three items (P4)" (seed: u64) {
  _ = compare_with_model(seed, 200)
}

test "every small correction under every small amendment agrees with the model" {
  var edits = List<Text>()
  for start in 1..=4 {
    for count in 0..=4 - start {
      for text in ["", " a", " x y"] { edits.push("{start} {count}{text}") }
    }
  }

  for amendment in edits {
    for correction in edits {
      var state = State.new(), model = Model {}
      for request in [
        "OPEN june ann,bob",
        "MOVE june 1 ann bob a a b",
        "AMEND june 2 1 bob ann {amendment}",
        "CORRECT june 3 1 ann {correction}",
        "ENTRY june 4",
        "VOTE june 4 2 ann,bob - -",
        "SHOW june 1",
      ] {
        expect (amendment, correction, send(edit state, request))
          == (amendment, correction, model.reply(request))
      }
    }
  }
}

test "a long run against the model reaches every state and status, and the refusals" {
  replies = compare_with_model(1, 10_000)
  wanted = """
    IDLE MAIN PRIMARY SECONDARY ADJOURNED PENDING CARRIED FAILED WITHDRAWN MISSING MALFORMED
    UNKNOWN_COMMAND EXISTS NO_MEETING STALE NO_ITEM NO_ENTRY NOT_PENDING AMENDMENT_PENDING FLOOR_BUSY
    TOO_DEEP NOT_MEMBER DUPLICATE NOT_MOVER NO_QUORUM TOO_LONG RANGE NO_CHANGE EMPTY LAPSED
    TABLED NOT_MAIN RESUMED NOT_TABLED STILL_OPEN CORRECTED
    """
  unreached = wanted.words().filter(word => not replies.any(reply => reply.words().has(word)))
  expect unreached == []
}
