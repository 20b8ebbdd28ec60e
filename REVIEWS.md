# Reviews

## 2027-01-06, of 881de94
**No bug found.** All of this was tried on the built server:
- 300,000 random and garbled requests, with odd Unicode, quotation marks and wordings near 4,000
  bytes, against a new model written from SPEC.md. With 30 kills or stops between them, every reply
  agreed, and so did every entry and item at the end.
- Lines of about 8,192 bytes with either ending, a line of 1 GB, 16 MiB of requests sent ahead,
  half-closed connections, web requests with commands in their bodies, and valid lines like those.
- 5,000 voters at once, 100 races of 50 meetings for one tabled motion, races of CORRECT with VOTE,
  TABLE and AMEND, a full meeting, 10,000 meetings, and more terminals than fit.
- A store of 7 GB, 11 kills and a stop while busy, a pause of 70 s, and failing writes. No change
  that got OK was lost.
- Data from the builds before TABLE and before CORRECT, up to 4.7 GB. Data files that were cut short,
  altered, removed, or replaced while in use. DATA through a link, and two servers on one DATA.

### For the owner to decide
None of these breaks SPEC.md, but each could hurt a user. The one that matters most is first.

1. **A mover can undo the council's vote with CORRECT.** After `OPEN a ann,bob,cy`,
   `MOVE a 1 ann bob Buy two buses`, `AMEND a 2 1 bob cy 2 1 three` and `VOTE a 3 2 bob,cy ann -`,
   which carries, `CORRECT a 4 1 ann 2 1 two` gets `OK 5 Buy two buses`. She can replace the whole
   motion in the same way. The ticket speaks of typing slips but sets no limit. The minutes show it.
2. **Some slips can't be corrected "at any stage"** (NOTES.md's open question). With `Buy two busses
   today` pending, under an amendment that strikes `two busses`, correcting `busses` gets
   `ERR AMENDMENT_PENDING 2`. So that amendment's question is voted with the slip in it. A correction
   before those words is accepted, and then PROPOSED says `AT 2` where VOTED says `AT 3`.
3. **A resumed motion whose mover has left the roll can't be corrected or withdrawn** (R16).
   The mover gets NOT_MEMBER, and the others get NOT_MOVER. A slip then takes an amendment.
4. **After a kill, damage to the end of the journal loses a change that got OK.** I killed the server
   after a vote carried, and cut 60 bytes off the end of the text in DATA/state.1. It started, and
   SHOW gave the motion as PENDING. One altered byte there did the same. Only a line in the log tells
   of it, since it looks like an unfinished write. After SIGTERM, the same damage stops it from
   starting. So stop the server before you copy its folder.
5. **One damaged byte in old minutes later stops changes in every meeting.** NOTES.md mentions only
   that a query of damaged data is closed. I altered a byte in a `.table` file in DATA/store, and at
   first just one ENTRY failed. About 47,000 large changes later, every change had its connection
   closed, even an OPEN. The log says that a restart won't cure it, and README.md doesn't say how to
   keep a backup.
