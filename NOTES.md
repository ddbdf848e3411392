# Notes

## Rules that must always hold
1. A fragment is never resent once it can help no frame arrive on time.
2. Frames that depend on an abandoned frame are never sent.
3. A frame counts as viewable only when it and everything it depends on arrived whole, by the time it has to play.
4. A frame that could still be shown is never abandoned.
5. Repairs never use more than the capacity.
6. Among the screens that have allowance, and among the rest that aren't waiting for their quota, the capacity goes first to the repairs that rescue the most, and rallies count for more than breaks.
7. Nobody is sent footage that they didn't ask for, and nobody can speak for another screen by forging its address.
8. A screen on a link that loses nothing, and gets steadily slower by up to 600 ms in both directions together, shows whole groups again, at the default playing delay: within five seconds of a delay that rises in one step, and within eight of the end of a gradual rise.
9. Falling back never makes a frame viewable that had already arrived late.
10. While a reserve has allowance and a repair worth making, no repair goes to a screen without allowance, whatever the other screens report.
11. A reserve never goes first more often than its rate has earned, however its screens come and go.
12. A reserved screen is never turned away, unless another screen of its reserve is seated.
13. A screen with a quota never gets more repairs than that has earned.
14. A screen that's waiting for its quota never holds up another screen's repair.
15. However long the server was paused, a screen that joins afterward, and finds a seat, gets footage within a second, and the memory needed doesn't grow with the pause.
16. `watch` says that the server doesn't answer only if it heard nothing while it was listening: for ten seconds, or for its whole run.

## Other rules

### Footage and repairs
- Each court plays 50 frames a second, and a point every 12 seconds: a rally of 3 to 8 seconds, and then a break.
- A rally frame is worth three break frames, so a repair that rescues a long chain in a break can beat one that rescues a single rally frame. An abandoned frame is worth nothing, even if it was abandoned for want of quota.
- A frame may be repaired after its own deadline, while a frame that depends on it can still be on time. The late frame itself isn't viewable.
- A chain that keeps being outbid is only abandoned near its deadline, after its frames have been sent once, since giving up sooner would break rule 4.
- The server counts on each tick being punctual, so a late one can waste a repair that had no time to spare.
- An abandoned frame that turns up whole and in time after all is viewable, but its chain isn't taken up again.
- A repair uses the capacity, and any allowance or quota, when it's chosen. If it's then dropped as too late, or the system won't send it, those stay used, but it isn't counted in `resent` or `used`. If the server is held up, one tick's repairs can leave back to back with the next tick's.
- A first sending waits up to ten seconds for room in the socket, and every screen waits with it. One that the system won't send counts as sent and lost, so its frame is never marked as withheld.

### Stays and totals
- Anyone who can receive at the address that they write from may watch. A token travels in the clear and is good until the server stops, so rule 7 doesn't hold against someone who overhears it. A screen likewise believes whatever comes from the server's address.
- A screen's footage starts with the next group after it joins.
- A screen that sends no report for five seconds loses its seat, and its last line says `state=silent`.
- A join with another name or court, from the same address and port, replaces that screen and begins a new stay. A repeated join changes nothing. Names needn't be unique.
- A join or a leave is obeyed however late it comes. So a join that's repeated after its leave, or that waited in the socket through a long pause, begins a new stay even if its screen has gone. That holds a seat for five seconds, and is reported as a screen that showed nothing.
- The server measures a pause from its last tick, whatever held it up. The stays that a long pause ends have `state=silent`, and totals that stop where it began.
- The totals count each frame once it has had to play, and a screen that goes before any has gets no last line. A frame that no report confirms isn't viewable.
- Nothing is saved, so a restart begins the footage and the totals again.

### Reserves and quotas
- No capacity is held back for a reserve that has no repair to make, but its seat is kept even while it's empty.
- A further screen of the same reserve shares the allowance, and needs an ordinary seat until the kept one is free.
- A reserve's address has no zone, so a link-local one matches on every link.
- A reserve's line is printed every ten seconds and when the server stops. It gives the address in the standard spelling, and an IPv4-mapped one as IPv4.
- The quotas' rate may be above `--capacity`.

### `watch`
- `watch` falls back once its link has stayed more than 50 ms slower for three seconds, and catches up when the link does.
- Before reporting a loss, `watch` allows 20 ms more than the largest overtaking of the last five seconds, and at most 100 ms in all.
- A frame is timed when its last fragment arrives. So one that's still incomplete at a fall back is judged by the clock as it is afterward.
- When a link recovers, the frames that arrived since the fall back are judged by the faster clock, unless they've been summed up. So recovering from a long delay can cost the last few groups.
- `watch` notices a loss only once a later fragment has arrived. So while the rest of a group is withheld, a lost repair may go unnoticed until the next group.
- `watch` prints no line for a group whose summary was lost.
- `watch` takes itself to have been held up when a wait between two reports ends 10 ms late or more. That wait doesn't count toward the server's silence, and the next report allows stragglers their whole time. If it has lost its seat meanwhile, it joins again.
