# Notes

## Rules that must always hold
1. Nobody votes on a motion while an amendment to it is pending. A vote to table it decides neither.
2. No vote counts without a quorum, or with a stranger or a repeated name in it. Nothing is tabled
   or resumed without a majority in such a vote, recorded in the minutes.
3. An amendment changes just the words that it names, and never leaves a motion with no words.
4. Only a motion's mover corrects it.
5. The minutes hold the exact question of every vote, and the words that every correction took out
   and put in. An entry never changes.
6. A refused request changes nothing, and an accepted change adds exactly one entry.
7. Nobody acts on wording that has since changed, and no request acts twice.
8. A tabled motion is never lost and never resumed twice, even if two meetings ask at once or the
   server is killed. It comes back exactly as it was tabled, with its amendments still to be settled
   first.
9. A change that got OK is never lost, and one that got no reply is never half done. A backup made
   and restored as README.md says has every change that got OK before it, byte for byte.
10. Within the limits that README.md gives, on a sound disk, a caller that reads gets every reply.
11. A terminal that has sent anything never loses its place to a newcomer.

## Other rules
- No connection times out, whether it's silent, partway through a line, or not reading its replies.
- When no more terminals fit, a new one may take the place of one that has sent nothing yet.
- If PORT or DATA is unset or empty, the server exits with 2. It creates DATA's folder if need be.
- A connection opens like a web page's if its first line has HTTP's form, such as `GET / HTTP/1.1`
  or `FLOOR june HTTP/1.1`, or if it begins as TLS or STUN does.
- A change whose connection the disk closed may have been saved. Sending it again is safe, because
  of `seq`. The cause is logged.
- `stet needs -v` lists the optional storage settings. BACKUP_SENT names a folder that the server
  reads, and DATA_THERE or a bad BACKUP_MAX_LAG can stop it from starting.
