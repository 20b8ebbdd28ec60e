# Notes

## Open questions
- **May the server drop what looks like a web page's request?** It does, and that breaks SPEC.md. A
  connection whose first line has HTTP's form, such as `GET / HTTP/1.1` or `FLOOR june HTTP/1.1`, or
  that begins as TLS or STUN does, is closed with no reply, where it should get an ERR and stay open.
  No valid request has those forms. `http: true` in talk.stet's options follows SPEC.md, but then
  any page in a browser on this machine could post commands, and their entries can't be removed.
- **May the server's library go beyond SPEC.md's "Reach"?** It uses the clock and random numbers
  for shutdown and the store's upkeep. It also reads optional settings of its own: BACKUP_SENT
  names a folder that it reads, and DATA_THERE or a bad BACKUP_MAX_LAG can stop it from starting.
  `stet needs -v` lists them all. No reply's text depends on any of this. Keeping strictly to
  "Reach" would take a listener and a store of our own.
- **What does a caller hear when the disk fails or is full?** SPEC.md has no code for it, and a
  change may have been saved all the same. So the server logs the cause and closes that connection
  without a reply, as it does for a query of damaged data. Sending the request again is safe,
  because of `seq`. The alternative is a new ERR code that means "unknown".
- **How many terminals may be connected?** SPEC.md gives no number, so it's as many as fit: 448 if
  `ulimit -Hn` is 1,024. Past that, a new one takes the place of one that has sent nothing yet, or
  else is closed. Each change in progress takes up to about 100 KB, and if memory runs out its
  connection is reset. The alternative is a fixed number, with nobody ever displaced.

## Rules that must always hold
1. Nobody votes on a motion while an amendment to it is pending.
2. No vote counts without a quorum, or with a stranger or a repeated name in it.
3. An amendment changes just the words that it names, and never leaves a motion with no words.
4. The minutes hold the exact question that was voted, and an entry never changes.
5. A refused request changes nothing, and an accepted one adds exactly one entry.
6. Nobody acts on wording that has since changed, and no request acts twice.
7. A change that got OK is never lost, and one that got no reply is never half done.

## Other rules
- No connection times out, whether it's silent, partway through a line, or not reading its replies.
- A caller may send 16 MiB of requests ahead without reading any reply. Past that, the server reads
  no more from it until it reads.
- If PORT or DATA is unset or empty, the server exits with 2. It creates DATA's folder if need be.
