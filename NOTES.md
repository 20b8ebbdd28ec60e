# Notes

## Rules that must always hold
1. Nobody votes on a motion while an amendment to it is pending. A vote to table it decides neither.
2. No vote counts without a quorum, or with a stranger or a repeated name in it.
3. An amendment changes just the words that it names, and never leaves a motion with no words.
4. The minutes hold the exact question that was voted, and an entry never changes.
5. A refused request changes nothing, and an accepted one adds exactly one entry.
6. Nobody acts on wording that has since changed, and no request acts twice.
7. A change that got OK is never lost, and one that got no reply is never half done.
8. A tabled motion is never lost and never resumed twice, even if two meetings ask at once or the
   server is killed.
9. It comes back exactly as it was tabled, with its amendments still to be settled first.
10. Nothing is tabled or resumed without a quorum and a majority recorded in the minutes.
11. Only a motion's mover corrects it.
12. Every correction is in the minutes, with the words that it took out and put in, and earlier
    entries stay as they were.
13. Within the limits that README.md gives, on a sound disk, a caller that reads gets every reply.
14. A backup made and restored as README.md says has every change that got OK before it, byte for
    byte.
15. A terminal that has sent anything never loses its place to a newcomer.

## Other rules
- Data from before CORRECT or TABLE existed still opens, in the latter case with nothing waiting.
- No connection times out, whether it's silent, partway through a line, or not reading its replies.
- A caller that sends further ahead than README.md allows isn't closed. The server may just read no
  more from it until it reads.
- If PORT or DATA is unset or empty, the server exits with 2. It creates DATA's folder if need be.
- A connection opens like a web page's if its first line has HTTP's form, such as `GET / HTTP/1.1` or
  `FLOOR june HTTP/1.1`, or if it begins as TLS or STUN does.
- A change whose connection the disk closed may have been saved. Sending it again is safe, because of
  `seq`. The cause is logged, and a query of damaged data ends the same way.
- When no more terminals fit (96, if `ulimit -Hn` is 1,024), a new one takes the place of one that
  has sent nothing yet, or else is closed. If memory runs out, a connection with a change in progress
  is reset.
- `stet needs -v` lists the optional storage settings. BACKUP_SENT names a folder that the server
  reads, and DATA_THERE or a bad BACKUP_MAX_LAG can stop it from starting.
