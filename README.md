# Frames Worth Resending

A UDP server that streams made-up sepak takraw footage to courtside screens over crowded wireless. When screens report losses, it spends a limited repair capacity where that rescues the most frames, favoring rallies over breaks. It abandons hopeless chains of frames, and reports what each screen could show.

## Running it
`stet build` writes tmp/main. Start a server with too little capacity, and watch it over a link that loses 15% of its datagrams:

    tmp/main serve --listen 127.0.0.1:9400 --capacity 20 &
    tmp/main watch --server 127.0.0.1:9400 --name north --court 1 --loss 15 --duration 8s
    kill $!

With port 0, the system picks a free port, and the server's first line gives it, as in `listening on 127.0.0.1:41873`.

The screen prints a line for each half-second group, with its frames in the order of sending:

        1.5s rally ######xx-##x##xxxxxxxxx-x 10/25
        2.0s rally ############x#xxx##xx###x 18/25

`#` was viewable, `x` was abandoned, `-` was withheld (abandoned before it was ever sent), and `.` was late or never confirmed.

If its link stays more than 50 ms slower for three seconds, the screen sets its playing clock back to match, and prints a line such as `fell back 397 ms`. It catches up when the link does.

`watch` exits with 1 once it has listened for ten seconds and heard nothing. Time in which it's held up itself, as by Ctrl-S, doesn't count, and afterward it joins again.

The server prints each screen's totals every ten seconds, when the screen goes, and when the server stops. `resent` counts fragments, and the rest count frames:

    screen=north court=1 state=left rally=41/125 break=164/236 abandoned=111 withheld=28 resent=150

If the server is paused for more than ten seconds, every screen's stay ends with `state=silent`, and totals that stop where the pause began. A screen that's still there joins again.

| Option of `serve` | Default | Meaning |
|-|-|-|
| `--capacity` | 200 | Fragments a second that may be resent, to all screens together, from 0 to 1,000,000 |
| `--delay-ms` | 300 | How far behind the action the screens play, from 100 to 2,000 |
| `--screens-per-host` | 16 | How many of the 128 seats one IP address may take |
| `--reserve` | none | `NAME@ADDRESS=RATE`, up to 32 times: a screen that comes first |
| `--repairs-per-screen` | no limit | Fragments a second that may be resent to each screen without a reserve, from 1 to 1,000,000 |

Nothing is encrypted and screens don't sign in, so run it on the venue's own network. PROTOCOL.md has what a real screen needs, and NOTES.md has the rules and any open questions.

## Reserves
`--reserve umpire@10.0.0.7=80` puts first any screen that's named exactly `umpire` and writes from that IPv4 or IPv6 address, on any port and for any court. The server exits with 2 if a reserve is malformed or repeated, or the rates add up to more than `--capacity`.

- **Repairs.** The reserve has an allowance, which starts empty, earns 80 fragments a second, and saves up at most half a second's worth and one fragment. While it holds a whole fragment, its screens' repairs go first, even a break before another screen's rally, and each takes one. After that they compete with the rest.
- **A seat.** One of the 128 is kept for the reserve, even while it's empty, and doesn't count toward `--screens-per-host`. A further screen of the same reserve shares the allowance and needs an ordinary seat, until the kept one is free.
- **Totals.** Each reserve has a line after the screens', every ten seconds and when the server stops. `screens` counts those that are seated, so a mistyped name shows as 0. `used` counts the repairs that took from the allowance and left the server.

      reserve=umpire@10.0.0.7 rate=80 screens=1 used=312

**To choose a rate,** go by the link's loss. A rally is about 290 fragments a second, and repairs get lost too, so a screen needs about 35 at 10% loss, 75 at 20% and 100 at 25%. If its `resent` keeps pulling ahead of `used`, the allowance is running out.

**The other screens pay for it.** Every repair comes out of the one capacity, so they lose up to RATE fragments a second, and a bad link's repairs rescue fewer frames than theirs would have. Nothing is held back while a reserve has no repair to make. Keep the rates' sum well under `--capacity`, or raise that by as much: reserves compete with each other too, and one that has saved up can take the whole capacity until that's spent.

## Quotas
`--repairs-per-screen 15` gives each screen its own quota, which is empty when it's seated, earns 15 fragments a second, and saves up at most half a second's worth and one fragment. The rate may be above `--capacity`.

- Each repair takes one fragment from its screen's quota, and is still paid for from the capacity. First sendings take nothing.
- A screen whose quota holds less than a fragment is passed over, even if nobody else wants the capacity. Nor is it resent a fragment if its quota couldn't mend, in time, any frame that needs it.
- A chain that the quota couldn't mend in time, with all that it holds and will earn, is abandoned like any other. A screen that's merely waiting for its quota abandons nothing.
- A repeated join leaves the quota alone. A screen that comes back after leaving, or changes its name or court, starts with an empty one.
- A screen that belongs to a reserve has no quota, even once its allowance is spent.

**To choose a rate,** go by the worst link that should still have a full picture: about 10 at 2% loss, 20 at 5%, 35 at 10% and 75 at 20%. A screen with 10% loss shows only half of its rally frames at 15. But each faulty screen can take the whole rate, so keep the rate times the number that you expect under `--capacity`, with room left for the honest screens' repairs. If no rate does both, raise the capacity, or choose the lower rate and give the bad links reserves. A screen whose `resent` grows by the whole rate every second is faulty, or needs more.

## Limits
- **Screens are believed about their losses,** so a few faulty ones can take all the capacity, and leave the others with no repairs beyond their reserves. Look for a large `resent` in the totals.
- **Even with quotas, enough faulty screens together can still take all the capacity.** At a rate of 15 and the default capacity, an honest screen keeps its picture among ten of them, and loses it among fifteen. They may all be on one host. A faulty screen that has a reserve isn't limited at all.
- **A quota that's too small is spent badly,** since repairs are valued as if the screen had the whole capacity. So a slightly higher rate can show fewer frames.
- **A reserve goes by name and address alone,** so give its screen a fixed address that no spectator shares. A screen that dies holds the kept seat for five seconds, so in a full hall it can be turned away if it restarts sooner.
- **When a link slows, the picture can be gone for the three seconds** before the screen falls back. If the delay builds up gradually, that can take a second fall back, and twice as long.
- **A fragment that's overtaken by 100 ms or more is taken for lost,** since a screen can't tell late from lost. It's overtaken by the amount that its time sent is earlier than the latest seen. Before reporting a loss, `watch` allows 20 ms more than the largest overtaking of the last five seconds, and at most 100 ms in all. So a link can also cost needless repairs, or frames, when it first begins to reorder, and its real losses are reported that much later.
- **A link can be too slow for its reports to count,** since a group is summed up half a second after it has played at the server. At the default playing delay, a steady 1,000 ms shows about 15/25, and falling back doesn't help.
- **On a link too narrow for a rally, repairs can make the picture worse,** since they crowd out first sendings. On one that passes 240 fragments a second, a screen showed 168 of 744 rally frames, and 446 with `--capacity 0`.
- **Holding up the server's terminal can stop the footage for five seconds,** as Ctrl-S does. So its output is best sent to a file.

## How it decides
Each group has a key frame and 24 frames that depend on it and on each other. In a tick, every 10 ms, the server:

1. Abandons each incomplete frame that can no longer help any frame, along with all that depends on it. A frame can still be on time if the whole capacity could resend what it's waiting for in the ticks up to its deadline, and so could any quota of its screen's.
2. Values each repair: all that one frame is waiting for, against all the frames which that rescues. Each resend goes to the best value per fragment on any screen that has allowance, or else on any screen whose quota, if it has one, allows it.
3. Sends the new frames that haven't been abandoned.

Valuing goes by the whole capacity, whatever a screen's quota.

| In src/ | Job |
|-|-|
| group, footage | Frames, their dependencies, and making them up |
| transfer, delivery, feed | One frame, one group and all the footage, on the way to one screen |
| budget, repair, station | The capacity and the quotas, the value of a repair, and sharing among screens |
| reserve, allowance | The screens that come first, and how often they may |
| tally | What a screen could show |
| wire, link, server | Datagrams and the server's loop |
| screen, lag, overtaking, watch | A screen, when it falls back, and when it reports a loss |
| proofs/ | Lemmas for the modules of the same names |

## What's proved
The numbers are those of the rules in NOTES.md. The proofs follow a request from the socket to its screen's record, and each decision from that record back to the socket. They believe what a screen reports, even if a "lost" fragment was only delayed. They don't cover how a datagram's bytes are laid out, how often the server ticks, or that it notes the right time and IP address for a request, which quotas and reserves go by.

Below, a frame "can still be on time" if the whole capacity could resend all that it's waiting for by its deadline. A repair is "worth making" if such a frame needs it.

- **Rule 1.** Each repair is a fragment that its own screen lost, and is worth making when it's chosen. If the screen has a quota, that too could pay in time for a frame that needs the fragment. The clock is read again just before the repair is sent, and it's dropped if it has become too late. Giving up a wait for room in the socket is only tested. A repair can still be wasted, since a better one may take over before the frame is whole.
- **Rule 2.** No fragment is sent or resent if its frame is abandoned, or depends on one that is. An abandoned frame stays abandoned while its screen keeps its seat, and a repeated join changes nothing. Every other frame is handed to the socket whole, in the first tick when it's ready.
- **Rule 3.** A summary marks a frame viewable exactly when it and everything it depends on are recorded as whole by its deadline. A frame is recorded as whole only when its own screen reports that. Such a report always counts, unless the frame was never sent, its group has been summed up, or the report is dated in the future. If reports give different times, the latest stands.
- **Rule 4.** Each tick abandons every chain that the whole capacity, or its screen's quota, couldn't mend in time. It abandons no frame that both could.
- **Rule 5.** Each repair is paid for, when it's chosen, from a budget that grows no faster than the capacity, and saves up at most 50 ms of it and one fragment.
- **Rule 7.** Fragments and summaries only go to an address that has joined with its own token, and are of the court that it asked for. A challenge holds only its recipient's token. A request with a wrong token changes nothing, and no request changes another address's seat. A join with the right token is seated if there's room. That nobody can guess a token rests on SipHash, and isn't proved.
- **Rule 9.** Once `watch` has a frame whole, it never moves that frame's time of arrival earlier, for as long as it holds the group. The exception is when only older footage has come for 3.5 seconds, and it starts afresh. A fall back never sets the clock back by more than the latest fragment lagged.
- **Rule 10.** Whenever a repair is chosen, either its screen's reserve holds a whole fragment, or no screen whose reserve does has a repair worth making.
- **Rule 11.** An allowance starts empty, and each tick adds what its rate has earned, up to half a second's worth and one fragment. A repair takes one fragment from its screen's reserve exactly when that holds one, and nothing else changes an allowance. That a screen gets no preference once its allowance is spent is only tested.
- **Rule 12.** A reserve's screen gets a seat when it joins, unless another screen of that reserve is seated. It's only tested that the hall stays within 128 seats, and that only a screen without a seat is told that the server is full.
- **Rule 13.** With the option, exactly the screens that have no reserve have a quota. It's empty when a stay begins, and each tick adds what the rate has earned, up to half a second's worth and one fragment. Each repair takes a whole fragment from its own screen's quota, and nothing else changes a quota.
- **Rule 14.** Once the server starts choosing a tick's repairs, it goes on until the capacity is spent, or no screen has a repair worth making that its own quota, if any, allows. It's only tested that every tick starts choosing, and that the other screens keep their order while one waits.
- **Rule 15.** When more than ten seconds have passed without a tick, every seat is emptied before the next tick, join, leave or totals. No tick opens more than 21 groups for a screen. The last lines of those stays, and how soon a new screen gets footage, are only tested, in src/pause.tests.
- A tick produces only repairs, first sendings and summaries, each addressed to its own screen. The server tries to send each of them once, apart from a late repair. It counts a repair as resent exactly when the system says that it was sent.
- No index or sum in this program's own code can fail, apart from a counter that overflows.

A few stated assumptions are checked at run time, such as that the clock never goes backward, and that no seat is given up in the middle of a tick. If one fails, the program stops.

## What's only tested
- **Rule 6.** That the repair which is chosen rescues the most for each fragment, against a model that plays each one out, that no other screen had a better one, among those with allowance or among the rest that aren't waiting for their quota, and that rallies are favored. The choice is greedy, and isn't the best possible schedule.
- **Rule 8,** for a delay on the way to the screen that rises in one step, to at most 750 ms, or of 600 ms that the two directions share, in src/slow_link.tests. After a gradual rise, whole groups are back within eight seconds of its end. They don't come back if the round trip stays above about 800 ms. When a screen falls back, and how far, is tested against a model.
- **Rule 16,** for a screen that's suspended or whose output is held up, in src/pause.tests.
- How long a screen waits before it reports a loss, against a model, and that a link which delays each datagram by up to 60 ms costs no frame after its first three seconds, in src/uneven_link.tests.
- That a frame which becomes whole just as the screen falls back is timed by the old clock, and that catching up doesn't count a delay twice.
- That a tick produces nothing twice, when a summary is due, and which bit of a receipt stands for which fragment. src/crowded.tests checks those, rules 1 to 5, 13 and 14, and the totals of frames from the traffic alone, on a network that loses, delays, reorders and repeats, with a server that stalls. It also expects a frame that arrived in time, and was reported, to be marked viewable.
- That the server hands on every request that it reads, and hears its screens before it judges them, even after a freeze.
- That the forecast behind "can still be on time" matches what the ticks can then send, if they're punctual.
- That a screen which leaves or switches courts is never sent a group twice, and can't flood the totals.
- That `watch` tells the truth about its losses and times through pauses, backlogs, outages and restarts. Rules 3 and 4 are only as good as those reports.
- Adding up and printing the totals. src/server.tests compares them with the datagrams that left a server that stalls, and `resent` and `used` also where the socket jams or refuses, or the server is stopped. It checks that no repair left late.
- That tokens differ between addresses and between runs. No test has a link-local address.
- Reading `--reserve`, and which names and addresses a reserve covers. src/priority.tests has reserved screens compete with faulty and lossy ones.
- Reading `--repairs-per-screen`, and what screens can show with quotas, in src/priority.tests.
- The limits on seats, and handing on a kept seat, against a model in src/seating.tests.
- The datagrams' layout, and restarts.
- The built server under overload with all 128 seats taken and 32 reserves, with quotas and without, in test/full-house.sh.
