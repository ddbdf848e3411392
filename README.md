# Frames Worth Resending

A UDP server that streams made-up sepak takraw footage to courtside screens over crowded wireless. When screens report losses, it spends a limited repair capacity where that rescues the most frames, favoring rallies over breaks. It abandons hopeless chains of frames, and reports what each screen could show.

## Running it
`stet build` writes tmp/main. Start a server with too little capacity, and watch it over a link that loses 15% of its datagrams:

    tmp/main serve --listen 127.0.0.1:9400 --capacity 20 &
    tmp/main watch --server 127.0.0.1:9400 --name north --court 1 --loss 15 --duration 8s
    kill $!

The screen prints a line for each half-second group, with its frames in the order of sending:

        1.5s rally ######xx-##x##xxxxxxxxx-x 10/25
        2.0s rally ############x#xxx##xx###x 18/25

`#` was viewable, `x` was abandoned, `-` was withheld (abandoned before it was ever sent), and `.` was late or never confirmed.

The server prints each screen's totals every ten seconds, when the screen goes, and when the server stops. `resent` counts fragments, and the rest count frames:

    screen=north court=1 state=left rally=41/125 break=164/236 abandoned=111 withheld=28 resent=150

| Option of `serve` | Default | Meaning |
|-|-|-|
| `--capacity` | 200 | Fragments a second that may be resent, to all screens together, from 0 to 1,000,000 |
| `--delay-ms` | 300 | How far behind the action the screens play, from 100 to 2,000 |
| `--screens-per-host` | 16 | How many of the 128 seats one IP address may take |

Nothing is encrypted and screens don't sign in, so run it on the venue's own network. PROTOCOL.md has what a real screen needs, and NOTES.md has the rules and the open questions.

## How it decides
Each group has a key frame and 24 frames that depend on it and on each other. Every 10 ms, the server:

1. Abandons each incomplete frame that can no longer help any frame, along with all that depends on it. A frame can still be on time if the whole capacity could resend what it's waiting for by its deadline.
2. Values each repair: all that one frame is waiting for, against all the frames which that rescues. Each resend goes to the best value per fragment on any screen.
3. Sends the new frames that haven't been abandoned.

| In src/ | Job |
|-|-|
| group, footage | Frames, their dependencies, and making them up |
| transfer, delivery, feed | One frame, one group and all the footage, on the way to one screen |
| budget, repair, station | The capacity, the value of a repair, and sharing among screens |
| tally | What a screen could show |
| wire, link, server | Datagrams and the server's loop |
| screen, watch | A screen |

## What's proved
- A fragment is only chosen for resending if it's lost, and it can help some frame to be on time. One that's then held up past the deadline it was given is dropped.
- No frame that is abandoned, or depends on one that is, is chosen for sending or resending. An abandoned frame stays abandoned.
- Looking for hopeless chains abandons all of them, and no frame that could still be on time.
- A frame is marked viewable exactly when it and everything it depends on are recorded as whole by its deadline. Only a screen's receipt for a frame records that.
- Each repair is paid for from a budget that grows no faster than the capacity, and saves up at most 50 ms of it and one fragment.
- No index or sum in this program's own code can fail, apart from a counter that overflows. A few stated assumptions, such as that the clock never goes backward, are checked at run time.

## What's only tested
- That the repair which is chosen rescues the most for each fragment, against a model that plays each one out, and that rallies are favored. The choice is greedy, and isn't the best possible schedule.
- The code around the proved decisions: turning them into datagrams, matching reports to frames, telling when a fragment is lost, and adding up the totals. src/crowded.tests checks the rules from the traffic alone, on a network that loses, delays, reorders and repeats.
- The datagrams' layout, tokens, seats, restarts, and the screen and its clock.
- The built server under overload with all 128 seats taken, in test/full-house.sh.
