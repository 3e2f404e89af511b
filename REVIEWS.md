# Reviews

## 2027-01-08, at c21c255
**No bug found.**

### What I tried
All of this was on the built program in a terminal, except where it says a test.
- **Whole games.** A bot with its own model played six games from the screen alone, with every key
  for a slide, a drop, a discard and a clear, with hurries and pauses, and with misses made on purpose.
  They reached 81 carts and 394 beats a minute. The bricks, score, lives and verdicts matched on every
  beat, and about 270 hints matched a separate search that allows clears.
- **Keys.** A drop, a clear or N twice; Esc with another key just behind it; an arrow split over two
  reads; function keys, Ctrl keys, non-ASCII letters and a paste; and keys after a game is over.
- **Time, on a real clock.** A beat at the first tempo took 857 ms, and a flood of keys didn't slow
  it. After a pause, a small terminal or Ctrl-Z, the beat went on from where it was. Four seconds of
  SIGSTOP cost one beat. N gave a whole first beat and the next seed's numbers. In a test, beats were
  still exact after a pause of 1,000 hours.
- **The terminal.** Sizes from 0 by 0 to 500 by 200, 16 colors and none, SIGTERM, SIGHUP and SIGINT,
  no terminal on either side, the largest seed, and seeds that are out of range.

### For the owner to decide
These are as README.md or NOTES.md says, but a player could mind them.
1. **The hint doesn't say when it needs a clear.** In a test with seed 19, after seven carts, a train
   for 4 → 7 appears with 3 1 7 2 4, and "can be done in 2 drops". That takes 1×4, a clear and then
   7×1. No two drops alone do it, and only README.md warns of that. Should the hint say "and a clear"?
2. **A pause ends with no count-in.** The board is hidden in a pause, and the beat then has only what
   was left of it. I paused late in the last beat before the flag, and the cart passed 25 ms after I
   went on, which is too soon to see the board and make a last drop.
3. **C does nothing during a hurry,** which the ticket doesn't list (the open question in NOTES.md).
   With seed 3, I dropped the 6 in the middle and pressed Enter and C. The 6 stayed and the cart was
   filled. This seems the right choice, since the clear would have cost a life.

## 2027-01-08, at c3fccb8
**No bug found.** Point 4 below is the nearest to one.

### What I tried
I looked where the first review hadn't, on the built program unless a line says otherwise.
- **The ticket.** Cases 1 to 6 came out as written. For 7 and 8, I ran only the project's tests.
- **The same play as before clearing.** In a test, 300 seeded games without C, of 4,575 carts in all,
  had the same previews, requests, scores and lives on every beat as at e16eefa.
- **The hint's cost,** since it's searched for whenever it's drawn. In a scratch program, the slowest
  of 120,000 random arrivals, up to the hardest kinds, took 0.2 ms.
- **Other terminals' input.** About 30 sequences, such as application-mode arrows, the Linux
  console's function keys, rxvt's and kitty's keys, mouse and focus reports, a terminal's replies,
  Ctrl-S and a byte that isn't UTF-8. None made a wrong drop, slide or clear.
- **Under a shell.** Ctrl-Z followed by `bg`, by `kill`, or by a resize and `fg`; ten Ctrl-Zs in a
  row; SIGTSTP from outside; and closing the terminal with SIGHUP ignored. The game went on or ended
  as it should, and the shell got its terminal modes back. A paused or finished game used no CPU time.
- **A terminal that stops taking output,** a drop on each side of a train's flag, NO_COLOR, and six
  settings of TERM.

### For the owner to decide
These go on from the first review's. For its point 1: the hint needed a clear in 2% of the random
trains of two that are made once 3 carts are filled, and in 10% of the trains of three.

4. **If the terminal stops taking output, the game plays on and P isn't read.** With seed 3, I stopped
   the output after beat 1 (`tcflow` with TCOOFF), and pressed P 1.5 s later. When I let it go on after
   12 s, the game paused, but 14 beats had passed. After 60 s, all three lives were gone. A Space in
   place of the P dropped a 9, though the screen had shown a 2. A stall of the program itself costs
   just one beat. I don't count this as a bug, since I had to force it, and Ctrl-S doesn't cause it.
   Should the game wait, as it does for a terminal that's too small?
5. **"Held: wait for the flag" can be read a beat too soon, which costs a life.** With seed 3, I filled
   three carts, and put the 3 in a ×4 brick for the train 12 → 18. When BEATS TO THE FLAG said 0 and
   the cart was centered on the flag, I dropped the held 6 at the edge: "Wanted 12, got 18". A beat
   later, the same drop fills both. That's the ticket's timing, and "Held" does still show at 0, but
   the cart has reached the flag. Should it say "wait until this cart has passed"?
6. **Q ends a game at once, and the score goes with the screen.** Q is next to A and W, which slide and
   discard. I pressed it with 51 points: nothing asked first, and nothing was printed afterward.
   Should Q ask during a game, or the score be printed at the end?
7. **Without color, a train's next request isn't highlighted.** With NO_COLOR=1, both numbers of
   "12 → 18" are just bold, as are all five of the preview. The large digits and the chute still tell
   the player the same things.
