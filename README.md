# Motion floor state server
This server helps a council's clerk keep track of the motions and amendments before a meeting. It
won't allow a vote on a motion while an amendment to it is pending, and its minutes hold the exact
text of every question voted. All of the clerk's terminals share the same meetings. There's no
login, so it listens only on its own machine, and trusts any name that it's sent.

## Running a meeting
Build the server and start it. It keeps its data in the folder `data`, and Ctrl-C or SIGTERM stops
it.

    stet build
    PORT=7000 DATA=data tmp/main

Each request is one line, and so is its reply. In another window, have bash connect, and define a
command that sends a request and prints the reply. Below, each reply is shown after a `#`.

    exec 3<>/dev/tcp/127.0.0.1/7000
    ask() { echo "$*" >&3; head -n 1 <&3; }

Open a meeting called june, with three members on its roll. Ann moves a motion, and Bob seconds it.

    ask OPEN june ann,bob,cy                # OK 1
    ask MOVE june 1 ann bob Buy two buses   # OK 2 1

Every change adds a numbered entry to the minutes, and its reply begins with that number. The next
change gives that number after the meeting's name, where it's called `seq`. If someone else has
changed the meeting since, the reply is `ERR STALE` with the latest number, so nobody acts on old
wording. Motions and amendments have numbers of their own, called ids. So `OK 2 1` means that entry
2 was added, and that the motion's id is 1.

Bob moves to amend motion 1, and Cy seconds. The `2 1 three` means that from word 2, one word is
replaced by "three". The amendment gets id 2.

    ask AMEND june 2 1 bob cy 2 1 three     # OK 3 2

A vote gives `seq` and an id, and then the ayes, the noes and the abstainers, with `-` for none.
More than half of the roll must take part. The motion can't be voted on yet, and the refusal changes
nothing, so `seq` stays at 3. The amendment is voted on first, and then the motion as amended.

    ask VOTE june 3 1 ann,bob,cy - -        # ERR AMENDMENT_PENDING 2
    ask VOTE june 3 2 bob,cy ann -          # OK 4 CARRIED 2 1 0 AT 2 STRIKE 1 "two" INSERT "three"
    ask VOTE june 4 1 ann,bob - cy          # OK 5 CARRIED 2 0 1 Buy three buses
    ask ADJOURN june 5                      # OK 6

FLOOR gives the latest entry's number, the meeting's state and the pending ids. ENTRY reads the
minutes, one entry at a time.

    ask FLOOR june    # OK 6 ADJOURNED -
    ask ENTRY june 1  # OK 1 OPENED ann,bob,cy
    ask ENTRY june 2  # OK 2 MOVED 1 ann bob Buy two buses
    ask ENTRY june 3  # OK 3 PROPOSED 2 1 bob cy AT 2 STRIKE 1 "two" INSERT "three"
    ask ENTRY june 4  # OK 4 VOTED 2 CARRIED bob,cy ann - AT 2 STRIKE 1 "two" INSERT "three"
    ask ENTRY june 5  # OK 5 VOTED 1 CARRIED ann,bob - cy Buy three buses
    ask ENTRY june 6  # OK 6 ADJOURNED -

A meeting can also TABLE a motion with its amendments, and RESUME it then or in a later meeting. A
mover can WITHDRAW an item, or CORRECT a motion without a vote. That's meant for typing slips, but
it can replace any words, even those that an amendment put in. SPEC.md has every request and
refusal, and NOTES.md has what was decided where that's silent.

## What's proved, and what's only tested
These rules are proved of one request at a time, on a working disk. P1 and the like are SPEC.md's.
- **Nobody votes on an item while an amendment to it is pending, or without a quorum** of different
  members. A vote carries exactly when the ayes outnumber the noes (P1).
- **An amendment or a correction changes just the words that it names** (P2). A pending motion
  always has words, and only its mover corrects it (P10).
- **A refusal changes nothing, and an accepted change adds exactly one entry** (P3). It records the
  exact question and roll call, or what a correction took out and put in (P11). No entry ever
  changes.
- **A tabled motion is never lost or resumed twice, and comes back as it was tabled,** apart from
  its ids. Tabling and resuming each take a quorum and a majority in the minutes (P7 to P9).
- **A line that isn't too long is parsed, and then refused or carried out, as SPEC.md says.** Each
  OK is SPEC.md's text for what's stored, and what's stored stays within its limits.

The proofs compare the code with SPEC.md's rules as a programmer restated them, so a misreading
there would be proved too. They trust the storage library, and suppose that the data began empty and
was changed only by this code, which nothing checks at startup. Only parsing and a meeting's own
rules are proved never to panic. A panic elsewhere would close the connection with no reply.

The rest is only tested:
- That the rules hold through kills, power failures and disk faults (P5 and P7), and when several
  callers act at once (P6 and P7), is tested in simulation and in part on the built server.
- The code that joins reading a line to answering it, and sends OK only once a change is on disk, is
  tested with random requests against a model (P4). How refusals are spelled, that only a line over
  the limit gets LINE_TOO_LONG, and that SHOW finds the entry that ended an item are tested too.
- The scripts in test/ try the rules below, SPEC.md's limits, and that a terminal which has sent
  anything keeps its place. They run the example above and the backup commands as they're written.
- `stet check` compares the stored types with those of earlier builds. Starting on an earlier
  build's data was only tried by hand.

## Sending a batch
**If a caller closes with replies unread, its requests are carried out in order up to some point,
each wholly, and none after.** That point may be the very start, and nothing is logged. One that
closes only its sending side, and reads on, has every whole line answered. So a script should read a
reply for each line before it closes.

If it didn't, it can find where its batch stopped on a new connection. Ask for the entry that each
change would have added: `ENTRY meeting 1` for an OPEN, and otherwise entry `seq` + 1. The first
change whose entry is missing, or is another change's, was refused or never reached. Send the batch
again from there. Nothing acts twice, even if the server was still working through the old batch,
since a change that has been made gets EXISTS or another refusal, usually STALE.

## Memory
The server's memory limit is STET_MEMORY, as in `STET_MEMORY=256M`, or else its container's.
**Before it reads a reply, each caller may send a sixteenth of that limit, up to 16 MiB.** So 256M
allows the full 16 MiB. That was measured with 27 such callers at once at 64M and 128M, and with 64
at 256M on 16 GB of minutes. A caller that sends more isn't closed, but may be stuck until it
reads.

While half of the memory is in use, callers send ahead one at a time, and the others wait until that
one has read its replies or left. So a script with several connections mustn't put off reading one
until it has sent on another. A caller that reads as it sends never waits for a turn.

**Make the limit at least 256M, and at least 4M for each terminal.** That was measured up to 1G,
with 9,900 meetings and every terminal sending ahead, making the largest changes or asking for LIST.
Lighter use needs much less. If memory does run out, connections are reset, and the log says
"task stopped: Memory". Nothing that got OK is lost. Raise the limit, and send the unanswered
changes again.

## Open files
The store keeps all of its files open, so the minutes need more of them as they grow.
**Make the hard limit on open files (`ulimit -Hn`) at least 128, plus 1.5 for each meeting.** So
16,384 covers the most that SPEC.md allows. With less than 512M of memory the store writes smaller
files, so count 3 for each meeting at 256M, and 6 at 128M.

Terminals get up to an eighth of the limit (96 of 1,024), and any more are closed at once. The rule
allows for them, and for meetings that are full of the largest entries. Here is what was measured.
The largest data, some 330 GB, wasn't tried.

| Full meetings | Memory | Data | Open files besides terminals |
|-|-|-|-|
| 3,000, of corrections | 24G | 47 GB | 1,590 |
| 432, of tabling and resuming | 24G | 15 GB | 375 |
| 384, of corrections | 256M | 6 GB | 398 |
| 384, of corrections | 128M | 6 GB | 790 |

If the limit is too low, a change has its connection closed with no reply, new terminals may go
unanswered, or the server doesn't start. The log says "The system's limit on open files has been
reached". Nothing that got OK is lost. Stop the server, raise the limit, start it again on the same
DATA, and send the unanswered changes again. Only root can raise a hard limit, as by
`ulimit -n 16384` in the shell that starts the server, or `LimitNOFILE=16384` in a systemd unit.

## Backups
**Never copy a running server's folder.** Its files keep changing, so the copy usually won't start,
even if it was made without an error. A backup that's made as follows has every change that got OK
before it, byte for byte. Here DATA is `data`, and `$pid` is the server's process id.

Stop the server, and wait until it has gone. If a service manager runs it, stop it through that.

    kill -TERM "$pid" && while kill -0 "$pid" 2>/dev/null; do sleep 1; done

Copy the whole folder to a new one. It's a backup only if this prints `done`.

    mkdir backup && cp -a data/. backup && diff -r data backup && sync && echo done

Then start the server again. Keep backups on another disk, and keep the older ones too, since a copy
includes any damage that hasn't shown yet. The log suggests `stet deploy backup` at each start, but
these steps don't need it.

To restore, stop the server in the same way, and rename what's left of `data`, so that old and new
files aren't mixed. Start the server once this prints `done`. Changes since the backup are gone.

    mkdir data && cp -a backup/. data && diff -r backup data && sync && echo done

### How damage shows
- **In old minutes,** it isn't noticed at startup. A query that reaches it has its connection closed
  with no reply, and the log says `damaged_row`. Sooner or later the log says that a `.table` file
  "is damaged", and then changes in every meeting are closed too. A restart doesn't help, so
  restore.
- **In recent changes,** which are in `state.0` and `state.1`, the server won't start. It exits with
  4, and the log says that the journal "is damaged" or "is cut short". Restore.
- **In the latest write after a kill or a power failure, it can lose a change that got OK.** That
  looks like a write that was never finished, so the server drops it and starts as usual. Only the
  log tells, with a line that ends "They were saved in state.torn". If you see that, check each
  meeting's latest entry against what the terminals were told.

## The disk and older data
The store keeps 50 to 350 MB of the disk in reserve, besides the data.

Data from before CORRECT or TABLE existed still opens, in the latter case with nothing waiting. The
first start on it reads all the minutes once, to check their index, and refuses connections
meanwhile (9 s for 4.7 GB). Once anything has been corrected, a build from before CORRECT won't
start on that data.

## Where things are
In src/, talk.stet handles a connection, and send_ahead.stet sends its replies. protocol.stet parses
a line, and commands.stet and queries.stet word the replies. state.stet has the stored tables. The
rules are in meeting.stet, floor.stet, voting.stet and wording.stet, which use no network or disk.

procedure.stet, interface.stet, state_rows.stet and state_invariants.stet restate SPEC.md for the
proofs, and model.tests does so for the tests. None of them may call the code that it checks. The
tests in src/scenes/ run the whole server in simulation. slow/open_files.stet stores 15 GB, and is
run by hand.
