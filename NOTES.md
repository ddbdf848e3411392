# Notes

## Open questions
None.

## Settled readings
SPEC.md is a short brief. The owner has accepted these readings of it.

- **What does the limited capacity cover?** Only repairs, counted in fragments a second and shared by all screens. A frame's first sending doesn't use it.
- **How much are rallies favored?** A rally frame is worth three break frames. So a repair that rescues a long chain in a break can still beat one that rescues a single rally frame.
- **Does "the most viewable frames" ask for the best possible schedule?** No, since later losses aren't known. Each resend goes to the repair that rescues the most worth for each fragment at that moment, among those that rules 10 and 13 allow.
- **May a frame be repaired after its own deadline?** Yes, while a frame that depends on it can still be on time. The late frame itself doesn't count as viewable.
- **When is a chain hopeless?** Only when the whole capacity couldn't mend it in time, or its screen's quota couldn't, with all that it holds and will earn. So where many screens compete, a chain that keeps being outbid is abandoned near its deadline, after its frames have been sent once. Giving up sooner would save airtime, but would break rule 4. This also hopes that each tick is punctual, so a late one can waste a repair that had no time to spare.
- **Does a screen get a repair that its quota can't finish in time?** No, since those fragments would help no frame. The quota is saved for a repair that it can finish. The ranking of the rest goes by the whole capacity.
- **Who may watch?** Anyone who can receive at the address that they write from. There are no accounts.
- **May one host take all the capacity?** Yes. A screen is believed about what it lost, so a few that keep claiming one fragment of a key frame outbid every honest screen that has no allowance. With quotas it takes more of them, since each screen has its own. A share for each host would stop that, but would break rule 6.
- **Is a late copy of a join or a leave obeyed?** Yes, since requests aren't numbered. So a join that's repeated after its leave holds a seat for five seconds, and is reported as a screen that showed nothing.
- **Does rule 7 have to hold against someone who overhears the traffic?** No. A token travels in the clear and is good until the server stops, so whoever has seen one can forge requests from its address. A screen likewise believes whatever comes from the server's address.
- **When does a repair use the capacity?** When it's chosen. If the server is held up before it has sent a tick's repairs, they can leave back to back with the next tick's.
- **May a first sending wait for room in the socket?** Yes, for up to ten seconds, and every screen waits with it. Dropping it at once would lose parts of key frames whenever many screens are sent theirs together.

## Rules that must always hold
1. A fragment is never resent once it can help no frame arrive on time.
2. Frames that depend on an abandoned frame are never sent.
3. A frame counts as viewable only when it and everything it depends on arrived whole, by the time it has to play.
4. A frame that could still be shown is never abandoned.
5. Repairs never use more than the capacity.
6. Among the screens that have allowance, and among the rest that aren't waiting for their quota, the capacity goes first to the repairs that rescue the most, and rallies count for more than breaks.
7. Nobody is sent footage that they didn't ask for, and nobody can speak for another screen by forging its address.
8. A screen on a link that loses nothing, and gets steadily slower by up to 600 ms in both directions together, shows whole groups again, at the default playing delay: within five seconds of a delay that rises in one step, and within eight of the end of a gradual rise.
9. Falling back never makes a frame viewable that had already arrived late.
10. While a reserve has allowance and a repair worth making, no repair goes to a screen without allowance, whatever the other screens report.
11. A reserve never goes first more often than its rate has earned, however its screens come and go.
12. A reserved screen is never turned away, unless another screen of its reserve is seated.
13. A screen with a quota never gets more repairs than that has earned.
14. A screen that's waiting for its quota never holds up another screen's repair.
15. However long the server was paused, a screen that joins afterward, and finds a seat, gets footage within a second, and the memory needed doesn't grow with the pause.
16. `watch` says that the server doesn't answer only if it heard nothing while it was listening: for ten seconds, or for its whole run.

## Other rules
- Courts are numbered 0 to 255. Each plays 50 frames a second, and a point every 12 seconds: a rally of 3 to 8 seconds, and then a break.
- A screen's footage starts with the next group after it joins.
- A screen that sends no report for five seconds loses its seat, and its last line says `state=silent`.
- The server measures a pause from its last tick, whatever held it up.
- A join that waited in the socket through a long pause begins a new stay, even if its screen has since given up.
- A join with another name or court, from the same address and port, replaces that screen. Names needn't be unique.
- The totals count each frame once it has had to play. A frame that no report confirms isn't viewable.
- A screen that goes before any of its frames has had to play gets no last line.
- `resent` counts the repairs that left the server. One that was dropped as too late, or that the system wouldn't send, uses capacity but isn't counted.
- A repair that goes first and never leaves uses its reserve's allowance too, but isn't counted in `used`.
- A repair that's chosen and never leaves still uses its screen's quota.
- A frame that's abandoned for want of quota adds nothing to a repair's value, like any other that's abandoned.
- A reserve's line gives its address in the standard spelling, and an IPv4-mapped one as IPv4.
- A reserve's address has no zone, so a link-local one matches on every link.
- A first sending that the system wouldn't send counts as sent and lost, so its frame is never marked as withheld.
- An abandoned frame that turns up whole and in time after all is viewable, but its chain isn't taken up again.
- Nothing is saved, so a restart begins the footage and the totals again.
- A frame is timed when its last fragment arrives. So one that's still incomplete at a fall back is judged by the clock as it is afterward.
- When a link recovers, the frames that arrived since the fall back are judged by the faster clock, unless they've been summed up. So recovering from a long delay can cost the last few groups.
- `watch` notices a loss only once a later fragment has arrived. So while the rest of a group is withheld, a lost repair may go unnoticed until the next group.
- `watch` prints no line for a group whose summary was lost. It exits with 1 if the server is full, never answers, or is silent for ten seconds.
- `watch` takes itself to have been held up when a wait between two reports ends 10 ms late or more. That wait doesn't count toward the server's silence, and the next report allows stragglers their whole time.
