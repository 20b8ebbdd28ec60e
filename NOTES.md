# Notes

## Open questions
- **What does a caller hear when the disk fails or is full?** SPEC.md has no code for it, and the
  change may have been saved all the same. So the server logs the cause and closes that connection
  without a reply. Sending the request again is safe, because of `seq`.
- **Should a web page be able to reach the server?** A connection whose first line is an HTTP request
  line, such as `GET / HTTP/1.1`, or that begins as TLS or STUN does, is closed with no reply, though
  SPEC.md would have it get an ERR and stay open. Otherwise any page in a browser on this machine
  could post commands to the minutes. No valid request has those forms. `http: true` in talk.stet's
  options turns this off.

## Rules that must always hold
1. Nobody votes on a motion while an amendment to it is pending.
2. No vote counts without a quorum, or with a stranger or a repeated name in it.
3. An amendment changes just the words that it names, and never leaves a motion with no words.
4. The minutes hold the exact question that was voted, and an entry never changes.
5. A refused request changes nothing, and an accepted one adds exactly one entry.
6. Nobody acts on wording that has since changed, and no request acts twice.
7. A change that got OK is never lost, and one that got no reply is never half done.

## Other rules
- No connection times out, whether it's silent, partway through a line, or not reading its replies.
- A caller may send 16 MiB of requests ahead without reading any reply. Past that, the server reads
  no more from it until it reads.
- If PORT or DATA is unset or empty, the server exits with 2. It creates DATA's folder if need be.
- Beyond SPEC.md's "Reach", the library uses the clock and random numbers for timeouts and the
  store's upkeep, and reads its own optional settings, such as BACKUP_SENT. No reply depends on them.
