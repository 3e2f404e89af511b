# Reviews

## 2027-01-08, at c21c255
**No bug found.**

### What I tried
All of this was on the built program in a terminal, except where it says a test.
- **Whole games.** A bot with its own model played six games from the screen alone, with every key
  for a slide, a drop, a discard and a clear, with hurries and pauses, and with misses made on purpose.
  They reached 81 carts and 394 beats a minute. The bricks, score, lives and verdicts matched on every
  beat, and about 270 hints matched a separate search that allows clears.
- **Keys.** A drop, a clear or N twice; Esc with another key just behind it; an arrow split over two
  reads; function keys, Ctrl keys, non-ASCII letters and a paste; and keys after a game is over.
- **Time, on a real clock.** A beat at the first tempo took 857 ms, and a flood of keys didn't slow
  it. After a pause, a small terminal or Ctrl-Z, the beat went on from where it was. Four seconds of
  SIGSTOP cost one beat. N gave a whole first beat and the next seed's numbers. In a test, beats were
  still exact after a pause of 1,000 hours.
- **The terminal.** Sizes from 0 by 0 to 500 by 200, 16 colors and none, SIGTERM, SIGHUP and SIGINT,
  no terminal on either side, the largest seed, and seeds that are out of range.

### For the owner to decide
These are as README.md or NOTES.md says, but a player could mind them.
1. **The hint doesn't say when it needs a clear.** In a test with seed 19, after seven carts, a train
   for 4 → 7 appears with 3 1 7 2 4, and "can be done in 2 drops". That takes 1×4, a clear and then
   7×1. No two drops alone do it, and only README.md warns of that. Should the hint say "and a clear"?
2. **A pause ends with no count-in.** The board is hidden in a pause, and the beat then has only what
   was left of it. I paused late in the last beat before the flag, and the cart passed 25 ms after I
   went on, which is too soon to see the board and make a last drop.
3. **C does nothing during a hurry,** which the ticket doesn't list (the open question in NOTES.md).
   With seed 3, I dropped the 6 in the middle and pressed Enter and C. The 6 stayed and the cart was
   filled. This seems the right choice, since the clear would have cost a life.
