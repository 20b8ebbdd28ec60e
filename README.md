# Motion floor state server
Tracks the motions and amendments before a council's meetings. It forbids a vote on a motion while
an amendment to it is pending, and keeps minutes with the exact text of every question voted.
A motion can be tabled with its amendments, and resumed in the same meeting or a later one.
Its mover can correct a typing slip in it without a vote.
SPEC.md has the line protocol, and NOTES.md what was decided where that's silent.

## Running it
    stet build
    PORT=7000 DATA=data tmp/main

Then, from bash in another terminal:

    exec 3<>/dev/tcp/127.0.0.1/7000
    printf '%s\n' 'OPEN june ann,bob,cy' 'MOVE june 1 ann bob Buy two buses' \
      'AMEND june 2 1 bob cy 2 1 three' 'VOTE june 3 1 ann,bob,cy - -' >&3
    head -n 4 <&3

That prints `OK 1`, `OK 2 1`, `OK 3 2` and `ERR AMENDMENT_PENDING 2`. SIGTERM stops the server. Its
store keeps 50 to 350 MB of the disk in reserve, besides the data.

The first start on data from before CORRECT existed reads all the minutes once, to check their
index, and requests wait meanwhile. Once anything has been corrected, an older build won't start on
that data.

## What's proved
Of a change to a meeting:
- **The vote gate (P1)** allows a vote exactly when it's on the top item, every name is on the roll,
  none repeats, and more than half of the roll is listed. No vote is recorded without such a quorum,
  and no VOTE on an item with an amendment above it. A vote carries exactly when the ayes outnumber
  the noes.
- **The splice (P2)** refuses exactly the invalid ranges, and otherwise replaces just the words in
  range. A pending motion always has words.
- **The step (P3)** changes nothing when it refuses. Otherwise it adds exactly one entry, leaving the
  earlier ones and other meetings alone. A meeting is stored as one row, and its entries as rows of
  their own, so this is claimed of `Meeting.step` and of `State.step`.
- **Every valid change is accepted.** Any other gets the first of SPEC.md's failures 7 to 20 that
  applies, R7 and R19 included. So only its mover withdraws an item, a mover and a seconder are two
  members of the roll, and an open meeting can always be adjourned.
- **The minutes hold the exact question.** A vote's entry has the roll call that was sent, and R8's
  text for the item as it stood before. When an amendment carries, its target changes by just what
  that text says. The entries for new, withdrawn, tabled and lapsed items have R8's text too.
- **Nothing else on the floor changes.** A new item has the words and range that were sent. A VOTE
  or a withdrawal pops just its own item. A carried amendment changes only its target's words, and
  never a primary's start or count. A failed or withdrawn one changes no words.
- **TABLE and RESUME** record the roll call that was sent and the main motion's wording, and change
  nothing else if they fail. If they carry, TABLE empties the floor, and RESUME gives the items the
  meeting's next ids.
- **Only a motion's mover corrects it (P10).** The motion changes by just the edit that was sent,
  and the entry has the words that were taken out and put in (P11).
- **A correction leaves each pending amendment striking and inserting the same words.** Only the
  primary's start may change, and just as R19 says.
- **OPEN** stores an idle meeting with the roll that was sent. No request touches another meeting's
  roll, floor or minutes.

Of every save, whichever request makes it:
- No entry is changed or removed. A meeting's entries run from 1 to its latest, which is at most
  2,000, and no two give a new item the same id.
- No item leaves the stack twice, or comes back to it under the same id.
- **A tabled motion is never lost or resumed twice (P7).** It waits, unchanged, until one save puts
  it on one meeting's floor. It never waits again under that id, and where it went never changes.
- **It comes back as it was tabled (P8):** the same items in the same order, with only their ids
  changed. So the vote gate has its amendments settled first.
- **Nothing starts or stops waiting (P9)** unless that meeting's latest entry is a vote for it, with
  a quorum of its roll and more ayes than noes.
- No meeting is deleted, its roll is fixed, and once adjourned it never changes.
- No pending or waiting wording passes 4,000 bytes, or would if its amendments carried. A roll has
  at most 100 names, all different, and there are at most 10,000 meetings.

Of the protocol:
- A line that's read as a request is just the bytes that were sent, and at most 8,192 of them.
- A line gets the first of SPEC.md's failures 2 to 6 that applies. Any other gives a request with
  just the names, numbers and words that it held.
- Each OK reply is SPEC.md's text for what's stored. LIST has every meeting, in the order opened, and
  WAITING has every motion that waits in the meeting, in the order tabled. SHOW of an item that has
  left the stack has the status and question of the entry that ended it, or if it was resumed, where
  it went and its question as tabled.

### Where the proofs stop
- The claims compare the code with SPEC.md's rules as they're restated in src/procedure.stet and
  src/interface.stet, and at the end of src/state.stet. A misreading there would be proved too.
- They take the store's tables on trust, and say nothing of the disk or the network. They cover
  reading a line, parsing it, carrying it out and wording its OK, but not the rest of talk.stet,
  which joins those up.
- Parsing and `Meeting.step` never panic. The other claims are about calls that return.
- The gapless numbers, the rules on ids and items, that a motion waits only once, the order tabled,
  the list of meetings and the limits are proved of a new server, and to be kept by each save.
  Nothing checks them of a data folder at startup.

## What's only tested or checked
- That only a line over the limit gets LINE_TOO_LONG, how refusals are spelled, and answering lines
  on a connection are only tested. The tests include random requests against a model (P4), also cut
  at random bytes, and with pauses of up to a year.
- That SHOW finds the entry that ended an item is only tested, since a proof can't follow an index on
  disk. If the index were wrong, SHOW would panic and end its connection.
- Surviving kills, power failures and disk faults (P5 and P7), and simultaneous votes (P6), RESUMEs
  (P7) and other changes, are tested in simulation. test/run.stet also tries a kill, 100 voters and
  100 meetings that want one motion on the built server. It has 10,000 meetings, of which one is full
  of the largest entries, one of tabled motions and one of corrections.
- `stet check` compares the stored types with those in saved/, so that older data can still be read.
  Starting on a data folder from before CORRECT or TABLE was only tried by hand.
- Before each save, the server also checks that no item has left the stack twice, and that no entry
  was changed or removed.

## Where things are
In src/, talk.stet handles a connection, protocol.stet parses a line, and commands.stet and
queries.stet word the replies. state.stet has the stored tables. The rules are in meeting.stet,
floor.stet, voting.stet and wording.stet, which use no network or disk. procedure.stet and
interface.stet are only for claims, and must never call the code that they check.
