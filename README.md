# The Adding Avalanche

A terminal game. Numbers rain into a chute that you slide along the top of an upside-down triangle.
Every brick adds the two above it, one beat late, so the five top bricks reach the tip 1, 4, 6, 4
and 1 times. Carts roll underneath, each asking for an exact total.

    stet build
    tmp/main
    tmp/main --seed 3    # the same numbers and carts each time

It needs a UTF-8 terminal of at least 80 by 24.

| Key | What it does |
|-|-|
| ← → or A D | Slides the chute |
| ↓, Space or S | Drops the chute's number into the brick below, replacing any that's there |
| ↑, X or W | Discards it. If you do neither, it spills when its dots run out |
| Enter | Starts, and then hurries the cart to the flag, for a point for each beat saved |
| P or Esc | Pauses, and shows the instructions |
| N | Starts a new game when one is over |
| Q | Quits |

Make the top row worth what the cart wants before the cart passes the flag. For 23, that could be a
3 in the middle and a 5 at the edge. The row is then swept for the next cart, while its sums tumble
down to meet this one. An exact cart scores 10 and speeds up the beat. Three misses end the game.

## What's proved
- On every beat, each lower brick becomes the sum of its two parents from the beat before. Sliding,
  dropping, discarding and hurrying change no lower brick.
- A cart gets what the tip holds when it arrives, and that's the top row as it stood at the flag,
  counted 1, 4, 6, 4 and 1 times.
- Each request is the total of a way to play the numbers in the preview when its cart appears.
  Playing that way, one number on each beat, fills the cart, whatever happened before
  (src/solvable.stet). The cart before it can still end the game first.
- The preview keeps its order and loses only the number in the chute, and a drop puts that number in
  the brick under the chute.
- Each cart is counted once: as filled if it got exactly its request, and otherwise as missed. The
  game is over at the third miss and no sooner.
- Each filled cart raises the tempo, and a missed one doesn't. An unhurried beat's length is rounded,
  so that it gets shorter each time is proved for the first 1,000 carts.

## What's only tested
The keys, the timer that brings the beats, the score, how many drops a cart takes, and everything
that's drawn. One test plays the built program on a terminal, using only what the screen shows.
