# The protocol

Each datagram is `FW`, a letter for its kind, and the fields below. Numbers are unsigned and big-endian, with their sizes in bytes. A time is the milliseconds since the server started. Any other datagram is ignored.

## From a screen
| Kind | Fields |
|-|-|
| `J` join | token (8), court (1), name (the rest: 1 to 32 letters, digits or dashes) |
| `R` report | token (8), through (6), count (1), and up to 7 holdings |
| `L` leave | token (8) |

A holding is a group's number (4), a count (1), and up to 25 receipts, one for each position from 0. A receipt is either a 1 and the time when the frame became whole (6), or a 0 and a bit for each fragment that's held (4), lowest first.

## From the server
| Kind | Fields |
|-|-|
| `c` challenge | token (8) |
| `x` full | none |
| `f` fragment | time sent (6), group (4), position (1), index (1), the frame's fragment count (1), time ready (6), time due (6), count (1), the position of each frame that it depends on directly (1 each), payload (1100) |
| `s` summary | group (4), 1 for a rally or 0 for a break (1), count (1), and a mark for each position (1 each), as README.md lists them |

## A session
1. The screen joins with any token. Every request with a wrong token gets a challenge with the right one, which is good for that address and port until the server stops.
2. It repeats its join, with that token, until fragments arrive or the server says that it's full.
3. It reports all that it holds, about every 20 ms. Whatever was sent up to the time `through` and isn't listed counts as lost. So reports may be lost, repeated or reordered, and a repair that's on its way isn't asked for again. A report whose `through` is in the future is ignored. Fragments go out in batches that share one time sent, and a batch may be held up partway. So `through` has to be earlier than the latest time sent that the screen has seen.
4. Half a second after a group has played, the server sends its summary, once. The screen can then forget that group and the earlier ones.
5. After a second with no footage, the screen joins again, which also finds a server that has restarted, or that has ended every stay after a pause of more than ten seconds.
6. A challenge with a new token means a new server. The screen starts again from another port, so that it can't take a late datagram of the old server's for one of the new one's.

## Late or lost
A fragment is overtaken by the amount that its time sent is earlier than the latest seen. Before reporting a loss, a screen allows 20 ms more than the largest overtaking of the last five seconds, and at most 100 ms in all. So `through` is that much earlier than the latest time sent. The time since a fragment of that time last arrived counts toward it, until `through` is only 1 ms earlier. While it allows for any overtaking, `watch` leaves the current millisecond out of that count, since a straggler may yet arrive in it.

## The playing clock
A screen sets its clock by the fragments that reach it fastest, so that those arrive at the time that they say they were sent. A steady network delay then doesn't count against a deadline, but extra delay does. A fragment that's sent after a deadline is sure to miss it.

The first fragments may have been held up too. So when a faster one moves the clock forward, the screen moves the times in its receipts forward by as much. The server keeps the latest time that it's told for each frame, until it sends the summary.

## Falling back
A fragment lags if it arrives, by the playing clock, more than 50 ms after its time sent. When lagging fragments have kept arriving for three seconds, the screen falls back: it sets its playing clock back by the smallest lag among them. The three seconds run from the arrival of the first. They begin again after a fragment that doesn't lag, after a second with no fragments, and after a fall back.

The screen keeps its seat and its holdings, and doesn't tell the server. No time in a receipt moves back, so a frame that had already arrived late stays late. That includes a frame made whole by the fragment that ends the three seconds.

When the link gets faster again, the clock and the receipts move forward as above. But a time from before the fall back only moves once the clock has made that up, or its delay would count twice.
