# The Adding Avalanche

This is a terminal game about adding up against the clock. Numbers rain into a chute that you slide
along the top of an upside-down triangle. Every brick adds the two above it, one beat late, so the five
top bricks reach the tip 1, 4, 6, 4 and 1 times. Carts roll underneath, and each asks for an exact
total. The game speeds up with every cart that you fill.

## Build it and fill a cart
You need Stet, and a UTF-8 terminal of at least 80 by 24.

    stet build
    tmp/main --seed 3

With the same seed, the same play gives the same numbers and carts. Leave out `--seed 3` for a new
game each time.

1. Press Enter. The first cart wants 36, and the preview shows the numbers to come: 2 6 9 5 3.
2. When the 2 falls into the chute, press X to discard it.
3. When the 6 falls in, press Space to drop it into the middle brick. TOP ROW now says `6×6`, and
   below that `= 36 ✓`.
4. Wait for the cart to roll under the tip. The screen says `Exactly 36! The beat quickens.`, and the
   top line has `Score 10`.

Press Q and then Y to quit.

## How to play
Make the top row worth what the cart wants before the cart passes the flag. The row is then swept for
the next cart, while its sums tumble down to meet this one. A filled cart scores 10. A miss costs a
life, and the game ends when all three are lost.

| Key | What it does |
|-|-|
| ← → or A D | Slides the chute. |
| ↓, Space or S | Drops the chute's number into the brick below, replacing any that's there. |
| ↑, X or W | Discards the number. If you do neither, it spills when its dots run out. |
| C or Backspace | Clears the top brick under the chute. |
| Enter | Starts the game. Once the row is exact, it hurries the cart to the flag, for a point for each beat saved. A hurried row takes no more drops or clears. |
| P or Esc | Pauses and shows the instructions, or goes on. |
| N | Starts a new game when one is over. |
| Q | Quits. During play it first pauses and asks: Y quits, and N, P, Esc or Enter goes on. |
| Ctrl-C | Quits without asking. |

Carts arrive alone or in trains. The 4th arrival, and every third one after it, is a train of two
carts, or of three once 12 carts are filled. The panel lists their requests, and they pass the flag 6
beats apart. Each gets the row as it stands then, and the row is swept only after the last. While the
row is exact for a cart that has another behind it, the number in the chute waits, and the panel says
"Held: don't drop it yet". Drop it for the next cart once that line has gone. A whole train pays 10
more for each of its carts. A train costs one life at most, at its first miss, and its other carts can
still be filled.

When a cart or a train appears, a hint gives the fewest drops that fill it from the preview, and adds
"with clearing" if that takes a clear too. The hint goes when the first number leaves the chute.

## Limits
The game waits while the terminal is too small, or takes no output. But it can't know of output that
was taken and isn't shown yet, as when a slow connection buffers it, so the beats go on until that
buffer is full.

## What's proved
`stet prove` shows that these hold for any moves and beats, in any order.

- On every beat, each lower brick becomes the sum of its two parents, and no move changes one. A cart
  gets the top row as it stood at the flag.
- Each move does its one job and nothing else, and a pause changes nothing. The numbers come in the
  preview's order, and one that's left alone waits its full time unless the row is swept first.
- Trains, lives and the score follow the rules above, and a new game starts from scratch. A hurried
  cart is filled, unless the cart ahead of it ends the game.
- Every cart or train can be filled in time from the numbers in the preview when it appears.
- The hint's count is the fewest drops that do so, and its way has a clear only if every way that
  short has one. Until a number leaves the chute, there's still time to follow it.
- Each filled cart raises the tempo, and a missed one doesn't. The beat gets shorter with each of the
  first 1,000 carts, and neither a later cart nor a hurry makes it longer.
- No one key ends the program during a game, however often it's pressed, in a terminal that's large
  enough. That leaves out Ctrl-C, and keys with Alt, which arrive as two keys and are only tested.

"In time" assumes a player who can slide, clear and play a number within one beat, however short it
is. It leaves out a cart or a train that appears just before the third life is lost.

The proofs are about calls that return. Counts, such as the number of carts, and the drawing's
arithmetic are checked as the program runs. If such a check failed, that key or beat would be undone,
and the last row would say so.

## What's only tested
The proofs stop at the terminal, so reading keys, keeping time and drawing are only tested. That
includes which move each key makes, the wait for a small or stalled terminal, the colors, when the hint
shows, and what it and the news say. The beats are timed on a simulated clock, and never on a real one.
It's also only tested that games vary, and when the requests get harder.

`stet test` plays generated games beside a plain model of the rules, and reads the screen back to
compare it with the game. `stet test --scripts` also plays the built program on a real terminal. One
of those scripts, test/stall.py, needs python3.

NOTES.md has the finer rules, and AGENTS.md has a map of the code.
