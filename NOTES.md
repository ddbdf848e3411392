# Notes

## Open questions
SPEC.md is a short brief. These are the readings that the program follows until the owner says otherwise.

- **What does the limited capacity cover?** Only repairs, counted in fragments a second and shared by all screens. A frame's first sending doesn't use it.
- **How much are rallies favored?** A rally frame is worth three break frames. So a repair that rescues a long chain in a break can still beat one that rescues a single rally frame.
- **Does "the most viewable frames" ask for the best possible schedule?** No, since later losses aren't known. Each resend goes to the repair that rescues the most worth for each fragment at that moment.
- **May a frame be repaired after its own deadline?** Yes, while a frame that depends on it can still be on time. The late frame itself doesn't count as viewable.
- **Who may watch?** Anyone who can receive at the address that they write from. There are no accounts, and a screen is believed about what it lost.

## Rules that must always hold
1. A fragment is never resent once it can help no frame arrive on time.
2. Frames that depend on an abandoned frame are never sent.
3. A frame counts as viewable only when it and everything it depends on arrived whole, by the time it has to play.
4. A frame that could still be shown is never abandoned.
5. Repairs never use more than the capacity.
6. The capacity goes first to the repairs that rescue the most, and rallies count for more than breaks.
7. Nobody is sent footage that they didn't ask for, and nobody can speak for another screen by forging its address.
