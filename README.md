# Motion floor state server
Tracks the motions and amendments before a council's meetings. It forbids a vote on a motion while
an amendment to it is pending, and keeps minutes with the exact text of every question voted.
SPEC.md has the line protocol, and NOTES.md what was decided where that's silent.

## Running it
    stet build
    PORT=7000 DATA=data tmp/main

Then, from bash in another terminal:

    exec 3<>/dev/tcp/127.0.0.1/7000
    printf '%s\n' 'OPEN june ann,bob,cy' 'MOVE june 1 ann bob Buy two buses' \
      'AMEND june 2 1 bob cy 2 1 three' 'VOTE june 3 1 ann,bob,cy - -' >&3
    head -n 4 <&3

That prints `OK 1`, `OK 2 1`, `OK 3 2` and `ERR AMENDMENT_PENDING 2`. SIGTERM stops the server. Its
store keeps 50 to 350 MB of the disk in reserve, besides the data.

## What's proved
- **The vote gate (P1)** allows a vote exactly when it's on the top item, every name is on the roll,
  none repeats, and more than half of the roll is listed. No vote is recorded without such a quorum,
  or on an item with an amendment above it, and it carries exactly when the ayes outnumber the noes.
- **The splice (P2)** refuses exactly the invalid ranges, and otherwise replaces just the words in
  range. A pending motion always has words. They change only when a primary amendment carries, and
  then just as that amendment stood.
- **The step (P3)** changes nothing when it refuses. It accepts only the latest `seq`, and then adds
  exactly one entry, leaving the earlier ones and other meetings alone. A vote's entry holds the roll
  call that was sent, and the item's question as it stood before. A meeting is stored as one row, and
  its entries as rows of their own, so this is claimed of `Meeting.step` and of `State.step`.
- A meeting never passes 2,000 entries. An open one can always be adjourned, and an adjourned one
  refuses every change.

These are about calls that return, and take the store's tables on trust.

## What's only tested or checked
- Parsing, the order of refusals, the rest of R7's trial, the limits on sizes, applying a secondary
  amendment, working out an item's question from its words (R8), and the text of entries and replies
  are only tested. So is that valid changes other than ADJOURN are accepted. The tests include random
  requests against a model (P4).
- Surviving kills, power failures and disk faults (P5) and simultaneous votes (P6) are tested in
  simulation. test/run.stet also tries a kill and 100 voters on the built server, with 10,000
  meetings and one meeting that's full of the largest entries.
- Before each save, the server checks that no entry was changed or removed, and that no item has
  left the stack twice.

## Where things are
In src/, talk.stet handles a connection, protocol.stet parses a line, and commands.stet and
queries.stet word the replies. state.stet has the stored tables. The rules are in meeting.stet,
floor.stet, voting.stet and wording.stet, which use no network or disk.
