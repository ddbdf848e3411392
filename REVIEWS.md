# Reviews

## 2027-01-08, after quotas (49cf371)
**No bug found.**

I ran the built server against `watch`, against screens written from PROTOCOL.md alone, and through a relay that loses, delays, reorders and repeats.
- **Quotas:** 1 to 15 faulty screens, repeated joins, switching courts, one socket writing to two of the server's addresses, reserves beside quotas, odd option values, and rates from 2 to 20 at three playing delays. No screen got more than it had earned. README.md's rates for each loss showed at least 97% of the rally frames.
- **Marks:** on links with a steady delay, no frame was marked viewable that the relay had delivered late or in part. No repair was sent after its group's last deadline.
- **Load and faults:** 140 joins for 128 seats, 127 screens that claim to have nothing at the largest capacity, junk from a stranger and from a seated screen, a six-second freeze with 128 screens, and a kill and restart with 16. Nothing panicked, and no screen lost its seat to the freeze.

### For the owner to decide
README.md or NOTES.md names each of these gaps, but not what it costs.

1. **A quota that's too small is spent badly,** since repairs are valued as if the screen had the whole capacity. Should they be valued by its quota? The ticket says to keep today's ranking.
   - With `--delay-ms 2000 --repairs-per-screen 15`, a lone screen loses the first sending of fragments 0 to 14 of each key frame. After about ten seconds it shows 4 or 5 frames of every other group, and nothing of the rest. With `--capacity 15` in place of the quota, about as many repairs give it 25/25 of every other group.
   - A higher rate can show less. At the default delay, a lone screen that loses fragments 0 to 4 of each key frame shows 266 of 925 frames at a rate of 5, about 365 at 7, and 240 at 8. At 8, 42 of its 152 repairs go to groups that then show nothing. Such waste also happens without quotas: 48 of 148 repairs with `--capacity 8`.
2. **Rule 8 doesn't hold if the link slows in both directions.** With the defaults and no loss, both directions become 600 ms slower at 3 s. `watch` falls back, and then shows about 5/25 for as long as it runs, though its frames now arrive in time. With 450 ms each way it shows about 20/25. The limit that README.md gives for "a steady 1,000 ms" is on the round trip, and begins at about 800 ms. Should rule 8 say "on the way to the screen", or should a summary wait longer for its reports?
3. **A link that only reorders can lose frames that it would have shown,** against rule 4, where capacity is scarce. `watch` reports a fragment lost once it has been overtaken by 20 ms. Over 22 seconds, on a link that loses nothing and delays each datagram by 0 to 60 ms, `--capacity 20` withheld 225 of 1,063 frames. With 0 to 30 ms, `--capacity 0` withheld 440. At the default capacity the first link shows everything, but takes 50 repairs a second that it doesn't need, as many as a faulty screen. Should a chain be taken up again when its lost fragments turn up?
4. **Enough faulty screens still defeat quotas,** as the ticket accepts. At a rate of 15 and the default capacity, the ticket's `north` keeps its picture among 12, loses most of it among 13, and shows nothing among 14. One host may seat them all. A reserve brings the picture back.

## 2027-01-08, a second look (b296974)
**Two bugs found.** Both follow a long pause, and the second is minor.

1. **After a long freeze, the server takes gigabytes and answers nobody for over a minute.**
   - **Input:** run `serve --listen 127.0.0.1:9400 --screens-per-host 128`, and 120 copies of `watch`. After four seconds, suspend the server with SIGSTOP. The screens give up and exit. An hour later, send SIGCONT and start a new `watch`. Keep the parent shell alive meanwhile, or the system may hang up on the stopped server.
   - **Right answer:** the new screen gets footage within a second or so, and the server stays near its usual 5 MB. All but the last moments of that hour are past their deadlines, and a restart would serve at once.
   - **What it did:** it kept a core busy for 86 seconds and grew to 3.9 GB. The new `watch` exited with "the server doesn't answer", as it also did after a freeze of 30 minutes.

     | Freeze | Wait for footage | Peak memory |
     |-|-|-|
     | 10 minutes | 3 s | 657 MB |
     | 30 minutes | 22 s | 1,963 MB |
     | 60 minutes | 86 s | 3,919 MB |

2. **`watch` blames a healthy server, and exits, if its own output is held up for ten seconds.**
   - **Input:** run `watch` in a terminal, with the defaults. After three seconds press Ctrl-S, and 11 seconds later Ctrl-Q.
   - **Right answer:** it joins again and goes on, as it does after a Ctrl-S of 6 seconds or a SIGSTOP of 15. NOTES.md lets it exit if the server is silent for ten seconds, but a relay had handed it a datagram 5.9 seconds earlier.
   - **What it did:** it printed "error: the server doesn't answer" and exited with 1, in all three runs.

These went well, on the built program:
- **Sharing among honest screens:** up to 128 screens on one court or eight, with 5% to 30% loss, at delays of 100, 300 and 2,000 ms. Where courts competed for scarce capacity, rallies showed about twice the share of frames that breaks did, or more.
- **Links:** a delay that rises by 600 ms over 1 to 12 seconds, steps at the shortest and longest playing delays, and outages of 3 and 7 seconds in each direction.
- **Nine minutes with 1,078 screens coming and going,** about half of them killed. The server stayed at 3 MB, no stay was reported twice, and two screens that watched throughout showed every frame, one at 20% loss (`--delay-ms 2000 --capacity 2000`).
- **Others:** IPv6 and IPv4-mapped addresses with reserves, a port in use, SIGINT and SIGTERM, odd options for `watch`, and 2.7 million switches of court in eight seconds beside an honest screen.

### For the owner to decide
1. **On a link that's too narrow for a rally, repairs make the picture worse.** README.md doesn't name this limit. A relay passes 240 fragments a second, and drops what would queue for over 200 ms. In 36 seconds, `watch` shows 168 of 744 rally frames and takes about 2,280 repairs. With `--capacity 0` it shows 446, and with `--repairs-per-screen 20`, 166. At 260 a second it shows about 350, against 545 without repairs. At 300, with a 100 ms queue, repairs help: 743 against 475. Should the server hold back when a screen's repairs only bring more loss?
2. **A reserved screen that crashes in a full hall stays dark if it's restarted at once.** README.md says that it can be turned away for five seconds. But `watch` exits at the first refusal, so six restarts in a row failed before one got in at 5.4 s. It also exits on a refusal that's delayed by 1.5 s, though a later join has been seated and footage is arriving. Should it keep trying for a few seconds?
3. **Ctrl-S on the server's terminal stops the footage for nearly five seconds,** when the totals are next printed. It happened once in each run, and a full pipe cost nothing. This looks like the server library's way of logging, so I don't count it as a bug. Should README.md say to send the output to a file?
4. **Two gaps in NOTES.md each cost a little over a second of picture.** A link that recovers from 400 or 600 ms has two groups marked 0/25. A late copy of a leave unseats a screen until it joins again, and splits its totals over two lines.
