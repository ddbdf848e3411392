# Frames Worth Resending

This is a UDP server that streams made-up sepak takraw footage to courtside screens over crowded wireless. It can only resend a little of what's lost, so it makes the repairs that rescue the most frames, and favors rallies over breaks. It gives up on frames that can't be saved, and reports what each screen could show.

- A **group** is half a second of footage. It has a key frame, and 24 frames that depend on that and on each other.
- A **fragment** is the part of a frame that fits in one datagram. A **repair** resends a lost fragment.
- A **chain** is a run of frames that depend on one another. If one can't be mended, those that depend on it can't be shown.
- A **seat** is a screen's place at the server. There are 128.
- A **stay** lasts from when a screen gets its seat until it leaves or loses it.

## Running it
`stet build` writes tmp/main. This example starts a server with too little capacity for repairs, and watches it over a link that loses 15% of its datagrams:

    tmp/main serve --listen 127.0.0.1:9400 --capacity 20 &
    tmp/main watch --server 127.0.0.1:9400 --name north --court 1 --loss 15 --duration 8s
    kill $!

The screen prints a line for each group, with a mark for each frame in the order of sending. The loss is random, so the marks vary from run to run.

        1.5s rally ######xx-##x##xxxxxxxxx-x 10/25
        2.0s rally ############x#xxx##xx###x 18/25

`#` was viewable, `x` was abandoned, `-` was withheld (abandoned before it was ever sent), and `.` was late or never confirmed.

The server prints each screen's totals every ten seconds, when its stay ends, and when the server stops. `resent` counts fragments, and the rest count frames.

    screen=north court=1 state=left rally=41/125 break=164/236 abandoned=111 withheld=28 resent=150

| Option of `serve` | Default | Meaning |
|-|-|-|
| `--listen` | required | The address and port to listen on. With port 0 the system picks one, and the server's first line gives it |
| `--capacity` | 200 | Fragments a second that may be resent, to all screens together, from 0 to 1,000,000. First sendings don't count |
| `--delay-ms` | 300 | How far behind the action the screens play, from 100 to 2,000 |
| `--screens-per-host` | 16 | How many seats one IP address may take |
| `--reserve` | none | `NAME@ADDRESS=RATE`, up to 32 times: a screen that comes first |
| `--repairs-per-screen` | no limit | Fragments a second that may be resent to each screen without a reserve, from 1 to 1,000,000 |

| Option of `watch` | Default | Meaning |
|-|-|-|
| `--server` | required | The server's host and port |
| `--name` | required | What the totals call this screen, in 1 to 32 letters, digits or dashes |
| `--court` | 1 | Which court to watch, from 0 to 255 |
| `--loss` | 0 | The percentage of datagrams to drop in each direction, from 0 to 100 |
| `--duration` | until stopped | How long to watch, such as `8s` |

Both commands exit with 2 for a bad option. `serve` exits with 1 if it can't listen. `watch` exits with 1 if the server is full, never answers, or is silent for ten seconds.

Nothing is encrypted and screens don't sign in, so run it on the venue's own network. PROTOCOL.md has what a real screen needs.

## Choosing reserves
`--reserve umpire@10.0.0.7=80` puts first any screen that's named exactly `umpire` and writes from that IPv4 or IPv6 address, on any port and for any court. A reserve can't be repeated, and the rates can't add up to more than `--capacity`.

The reserve has an **allowance**, which starts empty, earns 80 fragments a second, and saves up at most half a second's worth and one fragment. While it holds a whole fragment, its screens' repairs go first, even a break before another screen's rally, and each takes one. After that they compete with the rest. One seat is also kept for the reserve, and doesn't count toward `--screens-per-host`.

Each reserve has a line after the screens' totals. `screens` counts those that are seated, so a mistyped name shows as 0. `used` counts the repairs that took from the allowance and left the server.

    reserve=umpire@10.0.0.7 rate=80 screens=1 used=312

**To choose a rate,** go by the link's loss. A rally is about 290 fragments a second, and repairs get lost too, so a screen needs about 35 at 10% loss, 75 at 20% and 100 at 25%. If its `resent` keeps pulling ahead of `used`, the allowance is running out.

The other screens lose whatever a reserve uses, since every repair comes out of the one capacity. Reserves compete with each other too, and one that has saved up can briefly take the whole capacity. So keep the rates' sum well under `--capacity`, or raise that by as much.

## Choosing quotas
`--repairs-per-screen 15` gives each screen without a reserve its own **quota**. That's empty when a stay begins, earns 15 fragments a second, and saves up as an allowance does. Each repair takes one fragment from it, as well as from the capacity. A screen whose quota holds less than a fragment waits, even if nobody else wants the capacity. A chain that the quota couldn't mend in time is abandoned.

**To choose a rate,** go by the worst link that should still have a full picture. It needs about 10 at 2% loss, 20 at 5%, 35 at 10% and 75 at 20%. But a faulty screen can take the whole rate. So keep the rate times the number of faulty screens that you expect well under `--capacity`. If no rate does both, raise the capacity, or choose the lower rate and give the bad links reserves. A screen whose `resent` grows by the whole rate every second is faulty, or needs more.

## Limits
- **Screens are believed about their losses,** so a few faulty ones can take all the capacity, and leave the others with no repairs beyond their reserves. Look for a large `resent` in the totals.
- **Even with quotas, enough faulty screens can take all the capacity.** At a rate of 15 and the default capacity, an honest screen keeps its picture among ten of them, and loses it among fifteen. They may all be on one host. One that has a reserve isn't limited at all.
- **A quota that's too small is spent badly,** since repairs are valued as if the screen had the whole capacity. So a slightly higher rate can show fewer frames.
- **A reserve goes by name and address alone,** so give its screen a fixed address that no spectator shares. A screen that dies holds the kept seat for five seconds, so in a full hall it can be turned away if it restarts sooner.
- **When a link slows, the picture can be gone for three seconds.** The screen then falls back, which sets its playing clock back to match, and prints a line such as `fell back 397 ms`. If the delay builds up gradually, that can take twice as long.
- **A fragment that's overtaken by one sent 100 ms or more after it is taken for lost.** A link that reorders less than that can still cost needless repairs, or frames, when it begins to. Its real losses are also reported later.
- **A link can be too slow for its reports to count.** At the default playing delay, that begins at a round trip of about 800 ms. A steady 1,000 ms shows about 15/25, and falling back doesn't help.
- **On a link too narrow for a rally, repairs can make the picture worse,** since they crowd out first sendings. On one that passes 240 fragments a second, a screen showed 168 of 744 rally frames, and 446 with `--capacity 0`.
- **Pausing the server for more than ten seconds ends every stay.** A screen that's still there joins again.
- **Holding up the server's terminal can stop the footage for five seconds,** as Ctrl-S does. So its output is best sent to a file.

## What's proved
The server decides what to send in a **tick**, every 10 ms. A repair is **worth making** if a frame needs it, and the whole capacity could resend all that the frame is waiting for by its deadline. The numbers are those that the code's comments and NOTES.md use.

- **Nothing is resent once it can help no frame (rule 1).** Each repair is a fragment that its own screen lost, and is worth making when it's chosen. Any quota could also pay in time for a frame that needs it. It's dropped if the clock shows that it's too late just before it's sent. A repair can still be wasted, if a better one takes over before the frame is whole.
- **A frame that's abandoned, or depends on one that is, is never sent (rule 2).** It stays abandoned for the whole stay. Every other frame is handed to the socket whole, in the first tick when it's ready.
- **A frame is marked viewable exactly when its screen reports that it, and all that it depends on, arrived whole by its deadline (rule 3).** A report is ignored if the frame was never sent, its group has been summed up, or it's dated in the future. If reports give different times, the latest stands.
- **A frame that could still be shown is never abandoned (rule 4).** That means one that the whole capacity, and any quota, could mend in time. In the groups that were already under way, each tick abandons every frame that needs sending and can help no such frame.
- **Repairs never use more than the capacity (rule 5).** They're counted when they're chosen, and at most 50 ms of it and one fragment can be saved up.
- **Footage only goes to an address that asked for that court, with its own token (rule 7).** A token is only sent to its own address. A request with a wrong one changes nothing, and no request changes another address's seat. A join with the right one is seated if there's room.
- **`watch` never moves a frame's time of arrival earlier, even when it falls back (rule 9).** That holds while it keeps the group, unless it starts afresh after 3.5 seconds of only older footage. It never falls back by more than the latest fragment lagged.
- **A reserve that has allowance and a repair worth making goes before every screen without allowance (rule 10).**
- **A reserve never takes more from its allowance than its rate has earned (rule 11).** An allowance earns and pays just as described above, and nothing else changes it.
- **A reserve's screen is never turned away, unless another screen of that reserve is seated (rule 12).**
- **A screen never gets more repairs than its quota has earned (rule 13).** With the option, exactly the screens without a reserve have one. It earns and pays just as described above, and nothing else changes it.
- **A screen that's waiting for its quota holds up no other (rule 14).** Once a tick starts choosing repairs, it goes on until the capacity is spent, or no screen has a repair worth making that its quota, if any, allows.
- **A long pause leaves the server nothing to catch up on (part of rule 15).** After more than ten seconds without a tick, every seat is emptied before the next tick, join, leave or totals. No tick opens more than 21 groups for a screen.
- **The server tries once to send each thing that a tick chose, apart from a late repair.** It counts a repair exactly when the system says that it was sent.
- **No index or sum in this program's own code can fail,** apart from a counter that overflows.

The proofs believe what a screen reports. They don't cover how often the server ticks, that it notes the right time and IP address for a request, or that nobody can guess a token, which rests on SipHash. A few assumptions are checked at run time, such as that the clock never goes backward. If one fails, the program stops.

## What's only tested
- **The repair that rescues the most for each fragment goes first, and rallies count for more than breaks (rule 6).** That holds among the screens with allowance, and among the rest that aren't waiting for their quota. The choice is greedy, so it isn't the best possible schedule.
- **A screen shows whole groups again when a link that loses nothing slows by up to 600 ms, in both directions together (rule 8).** At the default playing delay, that's within five seconds of a sudden rise, and eight of the end of a gradual one. A gradual rise is only tested on the way to the screen.
- **However long the server was paused, a new screen gets footage within a second (the rest of rule 15).**
- **`watch` only says that the server doesn't answer if it heard nothing while it was listening (rule 16).** Time in which it was suspended, or its output was held up, doesn't count.

The proved rules also depend on these jobs, which are only tested:

- The options are read correctly, and a reserve covers just its own name and address.
- Datagrams are laid out as PROTOCOL.md says, and tokens differ between addresses and between runs. No test has a link-local address.
- The limits on seats hold, a kept seat is handed on, and only a screen without a seat is told that the server is full.
- The server hands on every request, and hears its screens before it judges them, even after a pause.
- Every tick chooses repairs, sends nothing twice, and sums up a group when that's due. Punctual ticks can send what the server expected them to.
- A reserve's screen gets no preference once its allowance is spent.
- A repair stops waiting for room in the socket when it becomes too late.
- The totals are added up and printed correctly, even for a stay that a long pause ended.
- `watch` tells the truth about its losses and times through pauses, backlogs, outages and restarts. It falls back, and waits for overtaken fragments, as PROTOCOL.md says. A link that delays each datagram by up to 60 ms costs it no frame after the first three seconds.

test/full-house.sh also overloads the built server, with all 128 seats taken and 32 reserves.

## The code
In each tick the server abandons the hopeless chains, chooses its repairs, and then sends the new frames. NOTES.md has the rules that a change has to keep.

| In src/ | Job |
|-|-|
| group, footage | Frames, their dependencies, and making them up |
| transfer, delivery, feed, seat | One frame, one group, all the footage and the whole stay of one screen |
| station, station/seating, station/tick, outgoing | All the screens, how they come and go, and what a tick sends them |
| station/bidding, bids, repair | Who gets the next repair, and the value of one |
| bucket | The capacity, the quotas and the allowances |
| main, config, reserve | The options |
| tally, standing | What a screen could show, and the lines of totals |
| wire, link, server | Datagrams and the server's loop |
| screen, lag, overtaking, watch | A screen, when it falls back, and when it reports a loss |
| proofs/ | Lemmas for the modules of the same names |
| samples, venue, viewer, totals, witness | Helpers that the tests share |
