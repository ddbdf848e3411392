# Reviews

## 2027-01-08, after quotas (49cf371)
**No bug found.**

I ran the built server against `watch`, against screens written from PROTOCOL.md alone, and through a relay that loses, delays, reorders and repeats.
- **Quotas:** 1 to 15 faulty screens, repeated joins, switching courts, one socket writing to two of the server's addresses, reserves beside quotas, odd option values, and rates from 2 to 20 at three playing delays. No screen got more than it had earned. README.md's rates for each loss showed at least 97% of the rally frames.
- **Marks:** on links with a steady delay, no frame was marked viewable that the relay had delivered late or in part. No repair was sent after its group's last deadline.
- **Load and faults:** 140 joins for 128 seats, 127 screens that claim to have nothing at the largest capacity, junk from a stranger and from a seated screen, a six-second freeze with 128 screens, and a kill and restart with 16. Nothing panicked, and no screen lost its seat to the freeze.

### For the owner to decide
README.md or NOTES.md names each of these gaps, but not what it costs.

1. **A quota that's too small is spent badly,** since repairs are valued as if the screen had the whole capacity. Should they be valued by its quota? The ticket says to keep today's ranking.
   - With `--delay-ms 2000 --repairs-per-screen 15`, a lone screen loses the first sending of fragments 0 to 14 of each key frame. After about ten seconds it shows 4 or 5 frames of every other group, and nothing of the rest. With `--capacity 15` in place of the quota, about as many repairs give it 25/25 of every other group.
   - A higher rate can show less. At the default delay, a lone screen that loses fragments 0 to 4 of each key frame shows 266 of 925 frames at a rate of 5, about 365 at 7, and 240 at 8. At 8, 42 of its 152 repairs go to groups that then show nothing. Such waste also happens without quotas: 48 of 148 repairs with `--capacity 8`.
2. **Rule 8 doesn't hold if the link slows in both directions.** With the defaults and no loss, both directions become 600 ms slower at 3 s. `watch` falls back, and then shows about 5/25 for as long as it runs, though its frames now arrive in time. With 450 ms each way it shows about 20/25. The limit that README.md gives for "a steady 1,000 ms" is on the round trip, and begins at about 800 ms. Should rule 8 say "on the way to the screen", or should a summary wait longer for its reports?
3. **A link that only reorders can lose frames that it would have shown,** against rule 4, where capacity is scarce. `watch` reports a fragment lost once it has been overtaken by 20 ms. Over 22 seconds, on a link that loses nothing and delays each datagram by 0 to 60 ms, `--capacity 20` withheld 225 of 1,063 frames. With 0 to 30 ms, `--capacity 0` withheld 440. At the default capacity the first link shows everything, but takes 50 repairs a second that it doesn't need, as many as a faulty screen. Should a chain be taken up again when its lost fragments turn up?
4. **Enough faulty screens still defeat quotas,** as the ticket accepts. At a rate of 15 and the default capacity, the ticket's `north` keeps its picture among 12, loses most of it among 13, and shows nothing among 14. One host may seat them all. A reserve brings the picture back.
