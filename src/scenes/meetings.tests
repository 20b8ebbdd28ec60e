// Whole meetings, as a clerk would run them.
import server/scenarios { kill, power_loss, send_sigterm, start }
import ../main { ask, run_scene, send, send_to_both }
import ../model { Model }

with scenarios

test "a meeting is shared by all connections, and survives a power failure" {
  run_scene(() => {
    expect ask("a", "OPEN june ann,bob") == "OK 1"
    expect ask("b", "OPEN june cy") == "ERR EXISTS"

    power_loss()
    start([])
    expect ask("c", "OPEN june cy") == "ERR EXISTS"
    expect ask("c", "LIST") == "OK june"
    expect ask("c", "ENTRY june 1") == "OK 1 OPENED ann,bob"
  })
}

test "a motion is amended twice over, voted, and found in the minutes after a restart" {
  run_scene(() => {
    expect ask("a", "OPEN june ann,bob,cy") == "OK 1"
    expect ask("a", "MOVE june 1 ann bob Buy two buses") == "OK 2 1"
    expect ask("a", "AMEND june 2 1 bob cy 2 1 three") == "OK 3 2"
    expect ask("a", "AMEND june 3 2 cy ann 2 0 electric") == "OK 4 3"
    expect ask("a", "VOTE june 4 1 ann,bob,cy - -") == "ERR AMENDMENT_PENDING 3"
    expect ask("a", "VOTE june 4 3 ann,cy bob -")
      == `OK 5 CARRIED 2 1 0 AT 2 STRIKE 0 "" INSERT "electric"`
    expect ask("a", "VOTE june 5 2 ann - -") == "ERR NO_QUORUM"
    expect ask("a", "VOTE june 5 2 bob - cy")
      == `OK 6 CARRIED 1 0 1 AT 2 STRIKE 1 "two" INSERT "three electric"`
    expect ask("b", "VOTE june 5 1 ann,bob cy -") == "ERR STALE 6"
    expect ask("a", "VOTE june 6 1 cy ann bob") == "OK 7 FAILED 1 1 1 Buy three electric buses"

    kill()
    start([])
    expect ask("c", "ENTRY june 7") == "OK 7 VOTED 1 FAILED cy ann bob Buy three electric buses"
  })
}

test "a motion is tabled in one meeting, and resumed in the next after a restart" {
  run_scene(() => {
    expect ask("a", "OPEN june ann,bob,cy") == "OK 1"
    for id in 1..=3 {
      expect ask("a", "MOVE june {2 * id - 1} ann bob Buy buses") == "OK {2 * id} {id}"
      expect ask("a", "WITHDRAW june {2 * id} {id} ann") == "OK {2 * id + 1}"
    }

    expect ask("a", "MOVE june 7 ann bob Repave Mill Road") == "OK 8 4"
    expect ask("a", "AMEND june 8 4 bob cy 2 1 High") == "OK 9 5"
    expect ask("a", "TABLE june 9 4 cy ann ann,cy bob -") == "OK 10 CARRIED 2 1 0 4,5"
    expect ask("a", "ADJOURN june 10") == "OK 11"

    power_loss()
    start([])
    expect ask("b", "OPEN july ann,cy,dee") == "OK 1"
    expect ask("b", "RESUME july 1 june 4 dee ann ann,dee - cy") == "OK 2 CARRIED 2 0 1 1,2"
    expect ask("b", "SHOW june 5") == `OK 5 RESUMED july 2 AT 2 STRIKE 1 "Mill" INSERT "High"`
    expect ask("b", "ENTRY july 2")
      == "OK 2 RESUMING june 4 CARRIED 1,2 dee ann ann,dee - cy Repave Mill Road"
  })
}

test "a resumed motion is corrected, both before and after its amendment is settled" {
  run_scene(() => {
    var model = Model {}
    send_to_both("a", edit model, [
      "OPEN june ann,bob,cy",
      "MOVE june 1 ann bob Repave Mill Road",
      "AMEND june 2 1 bob cy 2 1 High",
      "TABLE june 3 1 cy ann ann,cy bob -",
      "ADJOURN june 4",
    ])

    power_loss()
    start([])
    expect ask("b", "OPEN july ann,cy,dee") == "OK 1"
    expect ask("b", "RESUME july 1 june 1 dee ann ann,dee - cy") == "OK 2 CARRIED 2 0 1 1,2"
    expect ask("b", "CORRECT july 2 1 cy 3 1 Street") == "ERR NOT_MOVER"
    expect ask("b", "CORRECT july 2 1 ann 3 1 Street") == "OK 3 Repave Mill Street"
    expect ask("b", "ENTRY july 3") == `OK 3 CORRECTED 1 ann AT 3 STRIKE 1 "Road" INSERT "Street"`
    expect ask("b", "CORRECT july 3 2 ann 1 1 Low") == "ERR NOT_MAIN"
    expect ask("b", "VOTE july 3 2 ann,cy dee -")
      == `OK 4 CARRIED 2 1 0 AT 2 STRIKE 1 "Mill" INSERT "High"`
    expect ask("b", "CORRECT july 4 1 ann 2 0 the") == "OK 5 Repave the High Street"
    expect ask("b", "CORRECT july 5 1 ann 1 4") == "ERR EMPTY"
    expect ask("b", "VOTE july 5 1 ann,cy,dee - -") == "OK 6 CARRIED 3 0 0 Repave the High Street"
  })
}

test "an amended motion is corrected, tabled and resumed, and lapses under its new ids" {
  run_scene(() => {
    var model = Model {}
    send_to_both("setup", edit model, [
      "OPEN june ann,bob,cy",
      "ADJOURN june 1",
      "OPEN july ann,cy,dee",
      "OPEN august ann,bob,cy",
      "MOVE august 1 ann bob Buy two busses today",
      "AMEND august 2 1 bob cy 2 2 a tram",
      "VOTE august 3 2 bob ann,cy -",
      "CORRECT august 4 1 ann 3 1 buses",
    ])

    expect ask("a", "AMEND august 5 1 bob cy 4 2 trams") == "ERR RANGE"
    expect ask("a", "AMEND august 5 1 bob cy 3 1 trams") == "OK 6 3"
    expect ask("a", "AMEND august 6 3 cy ann 1 1 buses") == "ERR NO_CHANGE"
    expect ask("a", "AMEND august 6 3 cy ann 1 0 electric") == "OK 7 4"
    expect ask("a", "AMEND august 7 4 ann bob 1 1 new") == "ERR TOO_DEEP"

    // The amendment's start moves, but not in the entry that proposed it.
    trams = `AT 4 STRIKE 1 "buses" INSERT "trams"`
    expect ask("a", "CORRECT august 7 1 ann 2 0 just") == "OK 8 Buy just two buses today"
    expect ask("a", "SHOW august 3") == "OK 3 PENDING {trams}"
    expect ask("a", "ENTRY august 6")
      == `OK 6 PROPOSED 3 1 bob cy AT 3 STRIKE 1 "buses" INSERT "trams"`

    expect ask("a", "WITHDRAW august 8 4 dee") == "ERR NOT_MEMBER"
    expect ask("a", "WITHDRAW august 8 4 ann") == "ERR NOT_MOVER"
    expect ask("a", "WITHDRAW august 8 4 cy") == "OK 9"
    expect ask("a", "SHOW august 4") == `OK 4 WITHDRAWN AT 1 STRIKE 0 "" INSERT "electric"`

    expect ask("a", "TABLE august 9 1 ann ann dee - -") == "ERR NOT_MEMBER"
    expect ask("a", "TABLE august 9 1 ann ann ann - -") == "ERR DUPLICATE"
    expect ask("a", "TABLE august 9 1 ann bob ann bob cy") == "OK 10 FAILED 1 1 1 -"
    expect ask("a", "TABLE august 10 1 ann bob ann,bob - -") == "OK 11 CARRIED 2 0 0 1,3"
    expect ask("a", "WAITING august") == "OK 1"

    expect ask("b", "RESUME june 0 may 1 ann cy ann,cy - -") == "ERR NO_MEETING"
    expect ask("b", "RESUME july 1 august 3 ann cy ann,cy - -") == "ERR NOT_TABLED"
    expect ask("b", "RESUME july 1 august 1 ann cy ann,cy - -") == "ERR STILL_OPEN"
    expect ask("b", "RESUME august 11 august 1 bob cy bob cy -") == "OK 12 FAILED 1 1 0 -"
    expect ask("b", "SHOW august 3") == "OK 3 TABLED {trams}"

    expect ask("a", "RESUME august 12 august 1 bob cy bob,cy - -") == "OK 13 CARRIED 2 0 0 5,6"
    expect ask("a", "MOVE august 13 ann bob Sell the vans") == "ERR FLOOR_BUSY"
    expect ask("a", "ADJOURN august 13") == "OK 14"

    if each(true, false) { kill() } else { send_sigterm() }
    start([])
    expect send("c", "ENTRY august 14\r\nSHOW august 3\nSHOW august 6\nWAITING august\n")
      == "OK 14 ADJOURNED 5,6\nOK 3 RESUMED august 6 {trams}\nOK 6 LAPSED {trams}\nOK -\n"
    expect send("c", "\nlist\nFLOOR  august\nADJOURN august 14\n")
      == "ERR MISSING\nERR UNKNOWN_COMMAND\nERR MALFORMED\nERR ADJOURNED\n"
  })
}
