# Notes
No question about the spec is open. An *arrival* is a lone cart or a whole train.

## Rules that must always hold
1. **The bricks add up.** On every beat, each lower brick becomes exactly the sum of its two parents
   from the previous beat, and nothing else changes it.
2. **The middle counts most.** A cart gets one sum: the top row as I left it at the flag, counted 1, 4,
   6, 4 and 1 times, whatever I do afterward.
3. **No cart asks the impossible.** When an arrival appears, I can fill every one of its carts in time
   with the numbers that the preview shows, whatever I did before, unless the cart ahead of it ends
   the game.
4. **The preview doesn't lie.** Numbers reach the chute in the order shown, and each is used once.
5. **I'm judged fairly.** A cart is filled if it gets exactly what it asked for, and only a cart that
   doesn't costs me a life. A train never costs more than one, and pays its bonus only if every cart
   is filled.
6. **Every filled cart speeds the game up,** and a missed one doesn't. No key makes a beat last longer:
   a hurry can only shorten it, and a pause only puts it off.
7. **The screen is true.** Each number that it shows is the game's own, and the chute is drawn over
   the brick that a drop would go into.
8. **Nothing plays for me.** During a game only I move the chute, and a pause costs me nothing.
9. **Enter never costs me a life.** A cart that I hurry is filled, whatever I press afterward, unless
   the cart ahead of it ends the game.
10. **The hint is true.** Whenever it shows, that many drops of the numbers in the preview can fill
    the whole arrival, and fewer can't, even with clears. It speaks of clearing just when its count
    can't be reached without a clear.
11. **I can tell the carts apart.** On a terminal of 16 colors or more, a cart never has the color of
    the one before it.
12. **A clear empties the top brick under the chute, and does nothing else.** It costs no points, beat
    or dot, and works whether or not the chute has a number. It never takes a number from the chute or
    the preview, and never gives one back, not even one that the cleared number had covered.
13. **No slip ends my game.** While I'm playing, no one key but Ctrl-C ends the program, however often
    I press it. Alt-Q is one key, so a Q that comes together with the Esc that pauses a game does
    nothing. That includes an Esc and a Q that are typed within 50 ms, or in one stall of the terminal.
14. **A stalled terminal doesn't play on.** One that stops taking output costs me two beats at most,
    however long it stops, and none is made up afterward.

## Other rules
**Carts**
- An arrival's first cart has 20 beats until it passes the flag, and is judged 3 beats after that. The
  next arrival appears as the last cart passes. Each game starts the count of arrivals over.
- An arrival's first request is made from 1 drop at first, from 2 once 3 carts are filled, from 3 at
  12 and from 4 at 24, but from 3 at most in a train of three. Each later request takes one more drop,
  of a later number, and differs from the one ahead. None is made with a clear, and none changes once
  it has appeared. A shorter way may exist, and any way counts.
- A hurry is for just the cart that's next to pass the flag. It can't be undone, and its bonus is paid
  when the cart is filled. A drop in a hurry leaves its number in the chute.
- Enter on a row that isn't exact isn't remembered, and one that starts or resumes never hurries too.
  There's no way to give up on a cart.

**The chute**
- It takes at most one number on each beat, and is empty for a beat after a spill. An arrival's first
  number waits there for 8 beats, and later ones for 4. One that's still there when the top row is
  swept goes with it.
- A number is held on each beat that begins with the row exact for a cart that has another behind it,
  even in a hurry. It can still be discarded or dropped.
- The rain is endless, so numbers that weren't in the preview at first may be used too.

**Time**
- The tempo starts at 70 beats a minute, and each filled cart adds 4, with no ceiling.
- After a pause, Ctrl-Z, a terminal that was too small or a stall, the beat goes on from where it was,
  with no count-in. If the machine falls behind by a whole beat or more, one beat comes and the rest
  are skipped.
- A stall begins once a frame has waited 5 ms for the terminal. Keys that are pressed in it, even
  Ctrl-C, act in order when the output goes on.

**The screen**
- An arrival that appears just before the third life is lost has a hint too, though the game may end
  before it can be followed.
- During a hurry, the panel shows the bonus without offering Enter.
- The panel highlights a train's next request, and the preview's number that's in the chute. Without
  color, they're in reverse video.
- A cart is green or red only once it has been filled or missed, and keeps that verdict until it rolls
  off the left edge. The verdict gives just that cart's own points, and the news gives a train's
  bonus. Each game starts the colors over.
- After a miss, "one way was" gives that cart's row, from left to right, in a way that has the hint's
  count of drops. That way has a clear only if it saves a drop. If the miss cost no life, the news says
  so, and leaves out the five numbers if the line has no room for both.

**Keys and new games**
- Space, S and ↓ also start the first game, and Enter also ends a pause. Ctrl-H clears too, since some
  terminals send it for Backspace.
- The question about quitting takes no key but its answers, not even Q, and Y does nothing at any
  other time. While the terminal is too small, Q quits at once, and no key makes a move.
- N deals the game with the next seed, and the largest seed is followed by 0.
- The best score lasts until the program ends. Nothing is saved.
