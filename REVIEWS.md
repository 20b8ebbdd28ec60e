# Reviews

## 2027-01-06, of 881de94
**No bug found.** All of this was tried on the built server:
- 300,000 random and garbled requests, with odd Unicode, quotation marks and wordings near 4,000
  bytes, against a new model written from SPEC.md. With 30 kills or stops between them, every reply
  agreed, and so did every entry and item at the end.
- Lines of about 8,192 bytes with either ending, a line of 1 GB, 16 MiB of requests sent ahead,
  half-closed connections, web requests with commands in their bodies, and valid lines like those.
- 5,000 voters at once, 100 races of 50 meetings for one tabled motion, races of CORRECT with VOTE,
  TABLE and AMEND, a full meeting, 10,000 meetings, and more terminals than fit.
- A store of 7 GB, 11 kills and a stop while busy, a pause of 70 s, and failing writes. No change
  that got OK was lost.
- Data from the builds before TABLE and before CORRECT, up to 4.7 GB. Data files that were cut short,
  altered, removed, or replaced while in use. DATA through a link, and two servers on one DATA.

### For the owner to decide
None of these breaks SPEC.md, but each could hurt a user. The one that matters most is first.

1. **A mover can undo the council's vote with CORRECT.** After `OPEN a ann,bob,cy`,
   `MOVE a 1 ann bob Buy two buses`, `AMEND a 2 1 bob cy 2 1 three` and `VOTE a 3 2 bob,cy ann -`,
   which carries, `CORRECT a 4 1 ann 2 1 two` gets `OK 5 Buy two buses`. She can replace the whole
   motion in the same way. The ticket speaks of typing slips but sets no limit. The minutes show it.
2. **Some slips can't be corrected "at any stage"** (NOTES.md's open question). With `Buy two busses
   today` pending, under an amendment that strikes `two busses`, correcting `busses` gets
   `ERR AMENDMENT_PENDING 2`. So that amendment's question is voted with the slip in it. A correction
   before those words is accepted, and then PROPOSED says `AT 2` where VOTED says `AT 3`.
3. **A resumed motion whose mover has left the roll can't be corrected or withdrawn** (R16).
   The mover gets NOT_MEMBER, and the others get NOT_MOVER. A slip then takes an amendment.
4. **After a kill, damage to the end of the journal loses a change that got OK.** I killed the server
   after a vote carried, and cut 60 bytes off the end of the text in DATA/state.1. It started, and
   SHOW gave the motion as PENDING. One altered byte there did the same. Only a line in the log tells
   of it, since it looks like an unfinished write. After SIGTERM, the same damage stops it from
   starting. So stop the server before you copy its folder.
5. **One damaged byte in old minutes later stops changes in every meeting.** NOTES.md mentions only
   that a query of damaged data is closed. I altered a byte in a `.table` file in DATA/store, and at
   first just one ENTRY failed. About 47,000 large changes later, every change had its connection
   closed, even an OPEN. The log says that a restart won't cure it, and README.md doesn't say how to
   keep a backup.

## 2027-01-06, second review, of 8338f0a
**Three bugs, all where the server is short of open files, memory or room for terminals.** I saw no
wrong reply, and no loss of a change that got OK. I read the code against SPEC.md, and tried these
on the built server, which the first review didn't:
- A store of 30 GB, limits of 64 to 4,096 open files, and memory limits of 32 MB to 1 GB.
- Syncs that take up to 130 s, and syncs and writes that fail with EIO or ENOSPC, all injected with
  strace and followed by a kill. A trace shows the sync before the OK.
- Old and new terminals beside callers that flood it with queries or empty lines, and 8,000 queries
  at once. All were answered, though one such burst from new terminals took 37 s. Repeats took under 4 s.
- Every first byte, a valid first line that ends as HTTP does and is cut at each byte, and web
  requests with URLs of up to 1.5 MB or sent in pieces.
- Other signals, closed standard streams, and a DATA that's relative, holds other files, or lies
  inside another server's.

Not tried: a real power failure, a really full disk, or a jump of the clock.

### Bugs, worst first
1. **As the minutes grow, the server runs out of open files and stops taking changes.**
   - Input: start it with `ulimit -n 1024`, both soft and hard. Connect 448 terminals, and send one
     query from each. On 48 of them, fill meeting after meeting: `OPEN m ann,bob`,
     `MOVE m 1 ann bob x`, and then `CORRECT m seq 1 ann 1 1 WORD` up to entry 1,999, where each WORD
     is 4,000 bytes of random base64.
   - Right: each gets OK. SPEC.md allows 10,000 such meetings, NOTES.md says that 448 terminals fit
     under this limit, and the disk was sound, with over 45 GB free.
   - Seen: at about 1,000 meetings (15 GB, after 7 minutes), all 48 were closed with no reply. The
     log repeats "a flush or a merge failed", and says once that the limit on open files was reached.
     With only 16 terminals, the same happened at about 2,000 meetings (30 GB).
   - After a restart on that data, one terminal alone could work. But only 77 were served, and the
     78th was neither answered nor closed in 20 s. With those connected, changes stopped again after
     1,691 more. Under a limit of 4,096, all worked. Under a limit of 128, about 1 GB and 48
     terminals are enough to see it. Neither README.md nor NOTES.md says that data needs open files.
2. **Callers that send less than 16 MiB ahead can hang, if memory was short for a moment.**
   - Input: start it with `STET_MEMORY=256M`. Ten callers at once each send two meetings like those
     above (15,985,360 bytes), and read no reply until they've sent it all.
   - Right: all ten finish. NOTES.md says that a caller may send 16 MiB ahead without reading.
   - Seen: two callers hung in one run, and four in another. Their meetings stood at about entry 100.
     They were still stuck three minutes after the others had left, with the server down to 19 MB and
     nothing in its log. A caller that starts to read gets all its OKs. It also happens with 3 callers
     at 64M and with 20 at 512M, but not with one alone, or with 20 at 1G.
3. **A full server drops a terminal that's partway through its first request.**
   - Input: under `ulimit -n 1024`, one terminal sends `OPEN june ann,b` and pauses. Then 447 others
     each send `LIST`, and 7 s later one more connects. The first then sends `ob` and LF.
   - Right: the newcomer is closed, and the first gets `OK 1`. NOTES.md says that a newcomer takes the
     place only of "one that has sent nothing yet", and that nobody times out partway through a line.
   - Seen: the newcomer is served, and the first is closed with no reply. A terminal that has already
     had one reply does keep its place.

### For the owner to decide
1. **A caller that sends a batch and closes without reading has most of it dropped.** Of 50 whole
   OPEN lines sent that way, just the first two were carried out, and nothing was logged. None got
   OK, so P5 holds, but R13 speaks of discarding only a last line with no LF. A script has to read
   its replies.
2. **A plain copy of a busy server's DATA is usually no backup.** Five of six such copies wouldn't
   start, for a missing `.table` file, and three of those had been copied without any error. This
   adds to points 4 and 5 above. The server's log recommends `stet deploy backup`, which I didn't
   try, and README.md doesn't mention.
