# Motion floor state server
Tracks the motions and amendments before a council's meetings. It forbids a vote on a motion while
an amendment to it is pending, and keeps minutes with the exact text of every question voted.
A motion can be tabled with its amendments, and resumed in the same meeting or a later one.
Its mover can correct a typing slip in it without a vote.
SPEC.md has the line protocol, and NOTES.md what was decided where that's silent.

## Running it
    stet build
    PORT=7000 DATA=data tmp/main

Then, from bash in another terminal:

    exec 3<>/dev/tcp/127.0.0.1/7000
    printf '%s\n' 'OPEN june ann,bob,cy' 'MOVE june 1 ann bob Buy two buses' \
      'AMEND june 2 1 bob cy 2 1 three' 'VOTE june 3 1 ann,bob,cy - -' >&3
    head -n 4 <&3

That prints `OK 1`, `OK 2 1`, `OK 3 2` and `ERR AMENDMENT_PENDING 2`. SIGTERM stops the server. Its
store keeps 50 to 350 MB of the disk in reserve, besides the data.

Data from before CORRECT or TABLE existed still opens, in the latter case with nothing waiting. The
first start on it reads all the minutes once, to check their index, and refuses connections
meanwhile (9 s for 4.7 GB). Once anything has been corrected, an older build won't start on that data.

### Sending a batch
**If a caller closes with replies unread, its requests are carried out in order up to some point,
each wholly, and none after.** That point may be the very start, and nothing is logged. One that
closes only its sending side, and reads on, has every whole line answered. So a script should read a
reply for each line before it closes.

If it didn't, it can find where its batch stopped on a new connection. Ask for the entry that each
change would have added: `ENTRY meeting 1` for an OPEN, and otherwise entry `seq` + 1. The first
change whose entry is missing, or is another change's, was refused or never reached. Send the batch
again from there. Nothing acts twice, even if the server was still working through the old batch,
since a change that has been made gets EXISTS or another refusal, usually STALE.

### Memory
The server's memory limit is STET_MEMORY, as in `STET_MEMORY=256M`, or else its container's.
**Before it reads a reply, each caller may send a sixteenth of that limit, up to 16 MiB.** So 256M
allows the full 16 MiB. That was measured with 27 such callers at once at 64M and 128M, and with 64
at 256M on 16 GB of minutes. A caller that sends more isn't closed, but may be stuck until it reads.

While half of the memory is in use, callers send ahead one at a time, and the others wait until that
one has read its replies or left. So a script with several connections mustn't put off reading one
until it has sent on another. A caller that reads as it sends never waits for a turn.

**Make the limit at least 256M, and at least 4M for each terminal.** That was measured up to 1G,
with 9,900 meetings and every terminal sending ahead, making the largest changes or asking for LIST.
Lighter use needs much less. If memory does run out, connections are reset, and the log says
"task stopped: Memory". Nothing that got OK is lost. Raise the limit, and send the unanswered
changes again.

### Open files
The store keeps all of its files open, so the minutes need more of them as they grow.
**Make the hard limit on open files (`ulimit -Hn`) at least 128, plus 1.5 for each meeting.** So
16,384 covers the most that SPEC.md allows. With less than 512M of memory the store writes smaller
files, so count 3 for each meeting at 256M, and 6 at 128M.

Terminals get up to an eighth of the limit (96 of 1,024), and any more are closed at once. The rule
allows for them, and for meetings that are full of the largest entries. Here is what was measured.
The largest data, some 330 GB, wasn't tried.

| Full meetings | Memory | Data | Open files besides terminals |
|-|-|-|-|
| 3,000, of corrections | 24G | 47 GB | 1,590 |
| 432, of tabling and resuming | 24G | 15 GB | 375 |
| 384, of corrections | 256M | 6 GB | 398 |
| 384, of corrections | 128M | 6 GB | 790 |

If the limit is too low, a change has its connection closed with no reply, new terminals may go
unanswered, or the server doesn't start. The log says "The system's limit on open files has been
reached". Nothing that got OK is lost. Stop the server, raise the limit, start it again on the same
DATA, and send the unanswered changes again. Only root can raise a hard limit, as by
`ulimit -n 16384` in the shell that starts the server, or `LimitNOFILE=16384` in a systemd unit.

## Backups
**Never copy a running server's folder.** Its files keep changing, so the copy usually won't start,
even if it was made without an error. A backup that's made as follows has every change that got OK
before it, byte for byte. Here DATA is `data`, and `$pid` is the server's process id.

Stop the server, and wait until it has gone. If a service manager runs it, stop it through that.

    kill -TERM "$pid" && while kill -0 "$pid" 2>/dev/null; do sleep 1; done

Copy the whole folder to a new one. It's a backup only if this prints `done`.

    mkdir backup && cp -a data/. backup && diff -r data backup && sync && echo done

Then start the server again. Keep backups on another disk, and keep the older ones too, since a copy
includes any damage that hasn't shown yet. The log suggests `stet deploy backup` at each start, but
these steps don't need it.

To restore, stop the server in the same way, and rename what's left of `data`, so that old and new
files aren't mixed. Start the server once this prints `done`. Changes since the backup are gone.

    mkdir data && cp -a backup/. data && diff -r backup data && sync && echo done

### How damage shows
- **In old minutes,** it isn't noticed at startup. A query that reaches it has its connection closed
  with no reply, and the log says `damaged_row`. Sooner or later the log says that a `.table` file
  "is damaged", and then changes in every meeting are closed too. A restart doesn't help, so restore.
- **In recent changes,** which are in `state.0` and `state.1`, the server won't start. It exits with
  4, and the log says that the journal "is damaged" or "is cut short". Restore.
- **In the latest write after a kill or a power failure, it can lose a change that got OK.** That
  looks like a write that was never finished, so the server drops it and starts as usual. Only the
  log tells, with a line that ends "They were saved in state.torn". If you see that, check each
  meeting's latest entry against what the terminals were told.

## What's proved
The numbers such as P1 and R8 are SPEC.md's. These rules are proved of one request at a time, on a
working disk. That they hold through a kill or with several callers at once is only tested.

Of a change to a meeting:
- **A VOTE needs the top item and a quorum (P1).** Every name is on the roll, none repeats, and more
  than half of the roll is listed. So nobody votes on an item while an amendment to it is pending.
  It carries exactly when the ayes outnumber the noes.
- **An edit replaces just the words in its range (P2),** and only an invalid range gets RANGE. A
  pending motion always has words.
- **A refusal changes nothing, and an accepted change adds exactly one entry (P3).** No request
  touches earlier entries, or another meeting's roll, floor or minutes.
- **A change is refused just when SPEC.md says,** with the first of its failures 7 to 20 that
  applies. So only its mover withdraws an item, a mover and a seconder are two members of the roll,
  and an open meeting can always be adjourned.
- **The minutes hold the exact question (R8)** of each item that's moved, voted on or withdrawn, and
  the roll call that was sent. When an amendment carries, its target changes by just what that
  question says. A tabled or lapsed item's exact question is kept for SHOW.
- **Nothing else on the floor changes.** A new item has the words and range that were sent. A VOTE
  or a withdrawal takes just its own item off the floor. A carried amendment changes only its
  target's words, and a failed or withdrawn one changes no words.
- **TABLE and RESUME** record the roll call that was sent and the main motion's wording, and change
  nothing else if the vote fails. If it carries, TABLE empties the floor, and RESUME gives the items
  the meeting's next ids.
- **Only a motion's mover corrects it (P10).** The motion changes by just the edit that was sent,
  and the entry has the words that were taken out and put in (P11). Nothing limits that edit to a
  typing slip: it can replace any words, even those that an amendment put in.
- **A correction leaves each pending amendment striking and inserting the same words.** The primary
  amendment's start moves with its words, and a correction that overlaps them is refused (R19).
- **OPEN** stores an idle meeting with the roll that was sent.

Of the stored data, whichever request changes it:
- No entry is changed or removed. A meeting's entries run from 1 to its latest, which is at most
  2,000, and no id is used for two of its items.
- No item leaves the floor twice, or comes back to it under the same id.
- **A tabled motion is never lost or resumed twice (P7).** It waits, unchanged, until it's put on
  one meeting's floor. It never waits again under its old id, and where it went never changes.
- **It comes back as it was tabled (P8):** the same items in the same order, with only their ids
  changed. So its amendments are still settled first.
- **Nothing is tabled or resumed without a vote (P9)** in the minutes of the meeting that does it,
  with a quorum of that meeting's roll and more ayes than noes.
- No meeting is deleted, and its roll is fixed. Once it has adjourned, its floor and minutes never
  change, though its tabled motions can still be resumed elsewhere.
- No pending or waiting wording passes 4,000 bytes, or would if its amendments carried. A roll has
  at most 100 names, all different, and there are at most 10,000 meetings.

Of the protocol:
- A line that's read as a request is just the bytes that were sent, and at most 8,192 of them.
- A badly formed line gets the first of SPEC.md's failures 2 to 6 that applies. Any other is read as
  just the names, numbers and words that it held.
- Each OK reply is SPEC.md's text for what's stored. LIST has every meeting, in the order opened, and
  WAITING has every motion that waits in the meeting, in the order tabled.
- SHOW of an item that has left the floor says how it ended, with its question as it stood then. If
  it was resumed, SHOW says where it went.

### Where the proofs stop
- There's no login, so a mover or a voter is just a name in a request. Any caller can send any name.
- The claims compare the code with SPEC.md's rules as they're restated for the prover, mostly in
  src/procedure.stet, src/interface.stet and the end of src/state.stet. A misreading there would be
  proved too.
- They take the store on trust, and say nothing of the disk or the network. Reading a line, parsing
  it, carrying it out and wording its OK are each proved. The code in src/talk.stet that joins those
  up, and sends the OK only once the change is on disk, is only tested.
- Parsing a line and applying a meeting's rules never panic. That isn't proved of the rest, such as
  reading and storing the data, where a panic would close the connection with no reply.
- The rules on stored data are proved of a folder that starts empty and is changed only by this
  code. Nothing checks them of an existing folder at startup.

## What's only tested or checked
- That only a line over the limit gets LINE_TOO_LONG, how refusals are spelled, and answering lines
  on a connection are only tested. The tests include random requests against a model (P4), also cut
  at random bytes, and with pauses of up to a year.
- That SHOW finds the entry that ended an item is only tested, since a proof can't follow an index on
  disk. If the index were wrong, SHOW would panic and end its connection.
- Surviving kills, power failures and disk faults (P5 and P7), and simultaneous votes (P6), RESUMEs
  (P7) and other changes, are tested in simulation. test/run.stet also tries a kill, 100 voters and
  100 meetings that want one motion on the built server. It has 10,000 meetings, of which one is full
  of the largest entries, one of tabled motions and one of corrections.
- The rules on batches, memory, open files and backups are only tested, by the other scripts in
  test/, and so is that a terminal that has sent anything keeps its place. test/backup.stet runs the
  commands above as they're written. slow/open_files.stet stores 15 GB, and is run by hand.
- `stet check` compares the stored types with those in saved/, so that older data can still be read.
  Starting on a data folder from before CORRECT or TABLE was only tried by hand.
- Before each save, the server also checks that no item has left the stack twice, and that no entry
  was changed or removed.

## Where things are
In src/, talk.stet handles a connection, and send_ahead.stet sends its replies. protocol.stet
parses a line, and commands.stet and queries.stet word the replies. state.stet has the stored
tables. The rules are in meeting.stet, floor.stet, voting.stet and wording.stet, which use no
network or disk. procedure.stet and interface.stet are only for claims, and must never call the code
that they check.
