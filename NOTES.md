# Notes

## Open questions
- **Is Alt-Q one key?** A terminal sends it as Esc and Q together, which would pause a game and then
  quit, against rule 15. So a Q that arrives together with the Esc that pauses the game does nothing.
  If Esc and Q are typed within 50 ms, or in one stall of the terminal, it takes another Q to quit.

## Rules that must always hold
1. **The bricks add up.** On every beat, each lower brick becomes exactly the sum of its two parents
   from the previous beat, and nothing else changes it.
2. **The middle counts most.** A cart gets the top row as I left it at the flag, counted 1, 4, 6, 4
   and 1 times, whatever I do afterward.
3. **No cart asks the impossible.** When a lone cart or a train appears, I can fill every one of its
   carts in time with the numbers that the preview shows, whatever I did before, unless the cart
   ahead of it ends the game.
4. **The preview doesn't lie.** Numbers reach the chute in the order shown, and each is used once.
5. **I'm judged fairly.** A cart is filled if it gets exactly what it asked for, and only a cart that
   doesn't costs me a life.
6. **Every filled cart speeds the game up,** and a missed one doesn't. No key makes a beat last longer:
   a hurry can only shorten it, and a pause only puts it off.
7. **The screen is true.** Each number that it shows is the game's own, and the chute is drawn over
   the brick that a drop would go into.
8. **Nothing plays for me.** During a game only I move the chute, and a pause costs me nothing.
9. **Enter never costs me a life.** A cart that I hurry is filled, whatever I press afterward, unless
   the cart ahead of it ends the game.
10. **The hint is true.** Whenever it shows, that many drops of the numbers in the preview can fill
    the lone cart, or all the carts of the train, and fewer can't, even with clears. It speaks of
    clearing just when its count can't be reached without a clear.
11. **I can tell the carts apart.** On a terminal of 16 colors or more, a cart never has the color of
    the one before it.
12. **A train never costs more than one life,** and pays its bonus only if every cart is filled.
13. **A clear changes no brick but the top one under the chute.**
14. **Clearing never gives me a number back,** and never takes one from the chute or the preview.
15. **No slip ends my game.** While I'm playing, no one key but Ctrl-C ends the program, however often
    I press it.
16. **A stalled terminal doesn't play on.** One that stops taking output costs me two beats at most,
    however long it stops, and none is made up afterward.

## Other rules
- An arrival is a lone cart or a whole train. A game's 4th, and every third one after it, is a train:
  of two carts if fewer than 12 are filled when it appears, and otherwise of three.
- An arrival's first cart has 20 beats from when it appears until it passes the flag. Each other
  passes 6 beats after the one ahead. The next arrival appears as the last one passes.
- The top row is swept when an arrival's last cart passes the flag, four beats before the tip.
- A cart takes one sum: what the tip holds on the beat that the cart is under it.
- An arrival costs a life at its first missed cart, and its other carts can still be filled. The game
  ends at the third life lost.
- A whole train pays 10 more for each of its carts, with the last. The news gives that bonus, and the
  verdict over a cart gives just that cart's own points.
- The chute takes at most one number on each beat. An arrival's first number waits there for 8 beats,
  and later ones for 4. After a spill the chute is empty for a beat.
- On a beat that begins with the row exact for a cart that has another coupled behind it, the number
  in the chute loses no dot, even in a hurry. It can still be discarded or dropped, and an empty
  chute fills as usual.
- A number that's still in the chute when the top row is swept goes with it.
- A clear costs no points, beat or dot, and works whether or not the chute has a number. A number that
  the cleared one had covered doesn't come back. A row that a clear makes exact is like any other.
- The rain is endless, so numbers that weren't in the preview at first may be used too.
- The tempo starts at 70 beats a minute, and each filled cart adds 4, with no ceiling.
- An arrival's first request is made from 1 drop at first, from 2 once 3 carts are filled, from 3 at
  12 and from 4 at 24, but from 3 at most in a train of three. A shorter way may exist, and any way
  counts.
- A train's requests are all made when it appears, and never change. Each after the first takes one
  more drop, of a later number, which may cover an earlier one. Coupled neighbors never ask for the
  same total.
- The hint shows from when an arrival appears until a number leaves the chute, by a drop, a discard or
  a spill. It's then blank until the next arrival. One that appears just before the third life is lost
  has a hint too, though the game may end before it can be followed.
- A train's hint may count a way that needs a clear, but no request is made with one.
- After a miss, "one way was" gives that cart's row, from left to right, in a way that has the hint's
  count of drops. That way has a clear only if it saves a drop. If the miss cost no life, the news says
  so, and leaves out the five numbers if the line has no room for both.
- The panel lists all of a train's requests, with arrows between them, until its last cart passes the
  flag, and highlights the one that's next.
- Without color, that request and the preview's number that's in the chute are in reverse video.
- Enter on a row that isn't exact does nothing, and isn't remembered. There's no way to give up on a
  cart.
- A hurry is for just the cart that's next to pass the flag. It can't be undone, and its bonus is paid
  when the cart is filled. Until the flag, the panel shows that bonus without offering Enter, a drop
  leaves its number in the chute, and a clear does nothing. Sliding, discarding, spilling and pausing
  work as usual.
- A cart is green or red only once it has been filled or missed, and keeps that verdict until it rolls
  off the left edge. Each game starts the colors and the count of arrivals over.
- The game waits while the terminal is too small, and no key makes a move. After that, a pause or
  Ctrl-Z, the current beat goes on from where it was, with no count-in.
- Once a frame has waited 5 ms for the terminal, the game waits too, and the beat then goes on from
  where it was. Keys that are pressed meanwhile, even Ctrl-C, act in order when the output goes on.
- If the machine falls behind by a whole beat or more, one beat comes and the rest are skipped.
- Space, S and ↓ also start the first game, and Enter also ends a pause. An Enter that starts or
  resumes never hurries too.
- Q's question takes no key but its answers, not even Q, and Y does nothing at any other time. Q quits
  at once before the start, in an ordinary pause, after a game, and whenever the terminal is too small.
- Ctrl-H clears too, since some terminals send it for Backspace.
- N deals a different game: the one with the next seed.
- The best score lasts until the program ends. Nothing is saved.
