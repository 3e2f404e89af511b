# Notes

## Open questions
None.

## Rules that must always hold
1. **The bricks add up.** On every beat, each lower brick becomes exactly the sum of its two parents
   from the previous beat, and nothing else changes it.
2. **The middle counts most.** A cart gets the top row as I left it at the flag, counted 1, 4, 6, 4
   and 1 times, whatever I do afterward.
3. **No cart asks the impossible.** When a cart appears, I can fill it in time with the numbers that
   the preview shows, whatever I did before, unless the cart ahead of it ends the game.
4. **The preview doesn't lie.** Numbers reach the chute in the order shown, and each is used once.
5. **I'm judged fairly.** A cart is filled if it gets exactly what it asked for, and only a cart that
   doesn't costs me a life.
6. **Every filled cart speeds the game up,** and a missed one doesn't. No key makes a beat last longer:
   a hurry can only shorten it, and a pause only puts it off.
7. **The screen is true.** Each number that it shows is the game's own, and the chute is drawn over
   the brick that a drop would go into.
8. **Nothing plays for me.** During a game only I move the chute, and a pause costs me nothing.
9. **Enter never costs me a life.** A cart that I hurry is filled, whatever I press afterward, unless
   the cart ahead of it ends the game.
10. **The hint is true.** Whenever it shows, that many drops of the numbers in the preview can make
    the row exact, and fewer can't.
11. **I can tell the carts apart.** On a terminal of 16 colors or more, a cart never has the color of
    the one before it.

## Other rules
- A cart has 20 beats from when it appears until it passes the flag.
- The top row is swept when its cart passes the flag, four beats before the tip.
- A cart takes one sum: what the tip holds on the beat that the cart is under it.
- The game ends at the third cart that isn't filled exactly.
- The chute takes at most one number on each beat. A cart's first number waits there for 8 beats, and
  later ones for 4. After a spill the chute is empty for a beat.
- A number that's still in the chute when a cart passes the flag is swept away with the top row.
- The rain is endless, so numbers that weren't in the preview at first may be used too.
- The tempo starts at 70 beats a minute, and each filled cart adds 4, with no ceiling.
- A new cart's request is made from 1 drop at first, from 2 once 3 carts are filled, from 3 at 12 and
  from 4 at 24. A shorter way may exist, and any way counts.
- The hint shows from when a cart appears until a number leaves the chute, by a drop, a discard or a
  spill. It's then blank until the next cart appears. A cart that appears just before the third miss
  has a hint too, though the game may end before it can be followed.
- Enter on a row that isn't exact does nothing, and isn't remembered. There's no way to give up on a
  cart.
- A hurry can't be undone, and its bonus is paid when the cart is filled. Until the flag, a drop
  leaves its number in the chute. Sliding, discarding, spilling and pausing work as usual.
- A cart is green or red only once it has been filled or missed. Each game starts the colors over.
- The game waits while the terminal is too small, and no key makes a move. After that, a pause or
  Ctrl-Z, the current beat goes on from where it was, with no count-in.
- If the machine falls behind by a whole beat or more, one beat comes and the rest are skipped.
- Space, S and ↓ also start the first game, and Enter also ends a pause. An Enter that starts or
  resumes never hurries too.
- N deals a different game: the one with the next seed.
- The best score lasts until the program ends. Nothing is saved.
