# The Adding Avalanche

A terminal game. Numbers rain into a chute that you slide along the top of an upside-down triangle.
Every brick adds the two above it, one beat late, so the five top bricks reach the tip 1, 4, 6, 4
and 1 times. Carts roll underneath, each asking for an exact total.

    stet build
    tmp/main
    tmp/main --seed 3    # the same play gives the same numbers and carts

It needs a UTF-8 terminal of at least 80 by 24. The game waits while the terminal is smaller, or takes
no output. But it can't know of output that was taken and isn't shown yet, as when a slow connection
buffers it, so the beats go on until that buffer is full.

| Key | What it does |
|-|-|
| ← → or A D | Slides the chute |
| ↓, Space or S | Drops the chute's number into the brick below, replacing any that's there |
| ↑, X or W | Discards it. If you do neither, it spills when its dots run out |
| C or Backspace | Clears the top brick under the chute, at no cost. Its number is gone, and one that it had covered doesn't come back |
| Enter | Starts, and then hurries the next cart to the flag, for a point for each beat saved. Only an exact row can be hurried, and it then takes no more drops or clears |
| P or Esc | Pauses, and shows the instructions |
| N | Starts a new game when one is over |
| Q | Quits. During play it first pauses and asks: Y quits, and N, P, Esc or Enter goes on |
| Ctrl-C | Quits without asking |

Make the top row worth what the cart wants before the cart passes the flag. For 23, that could be a
3 in the middle and a 5 at the edge. The row is then swept for the next cart, while its sums tumble
down to meet this one. An exact cart scores 10 and speeds up the beat. A miss costs a life, and the
game ends when all three are lost.

A hint gives the fewest drops that fill a new cart, or all of a new train, from the five numbers in
the preview. It goes when the first of them leaves the chute. A clear isn't a drop, so a train's
fewest may need one. The hint says "with clearing" just when it does.

## Trains
Carts arrive alone or in trains. The 4th arrival, and every third one after it, is a train: of two
carts, or of three once 12 are filled. They pass the flag 6 beats apart, and the panel lists all their
requests. Each gets the row as it stands when that cart passes, and the row is swept only after the
last.

So plan ahead. While the row is exact for a cart that has another behind it, the number in the chute
loses no dots, and the panel says "Held: don't drop it yet". Drop it for the next cart once that line
has gone, which is one beat after BEATS TO THE FLAG says 0. For 36 and then 45, put a 6 in the middle,
hold a 9, and drop it at the edge. A drop may cover an earlier one, so a request can go down. You can
also clear a brick between one cart and the next.

A whole train pays 10 more for each of its carts. A train costs one life at most, at its first miss,
and its other carts can still be filled.

## What's proved
These hold for the player's moves and the beats, in any order. An *arrival* is a lone cart or a whole
train, and the top row is *exact* when it's worth what the next cart to pass the flag wants.

**Bricks and moves**
- On every beat, each lower brick becomes the sum of its two parents from the beat before. No move
  changes a lower brick.
- Each action makes its one move and nothing else. Starting, pausing or being asked whether to quit
  leaves the game just as it was (src/app.stet).
- During a game, in a terminal that's large enough, no one action ends the program, however often it's
  taken. It's only tested that no key stands for two actions that together would.
- During a game, only a slide moves the chute, by one brick, and it stops at each end.
- The preview keeps its order and loses only the number in the chute. A drop puts that number in the
  brick under the chute.
- Left alone, an arrival's first number waits in the chute for 8 beats and a later one for 4, unless
  the row is swept first. It loses no dot on a beat that begins with the row exact for a cart that has
  another coupled behind it.
- A clear empties the top brick under the chute, and changes nothing else: no other brick, and not the
  chute, its dots, the preview, the carts or the score. Before the start, in a pause and after a game
  it does nothing.
- A cart can be hurried just when the top row is exact. From then until it passes the flag, drops and
  clears do nothing, so it's filled, unless the cart ahead of it ends the game.

**Carts, lives and the score**
- Trains come when, and are as long as, "Trains" says. Their carts pass the flag 6 beats apart. Until
  the last has passed, the requests don't change, and only drops and clears change the top row.
- A cart gets what the tip holds when it arrives, and that's the top row as it stood at the flag,
  counted 1, 4, 6, 4 and 1 times.
- Each cart is judged once: as filled if it got exactly its request, and otherwise as missed. An
  arrival costs one life if any of its carts is missed, and never more (src/delivery.stet). The game
  is over at the third life lost and no sooner.
- Only a filled cart scores: 10, and 1 for each beat that it was from the flag when it was first
  hurried. A train pays 10 more for each cart just when all are filled, with the last.
- A new game starts from scratch, with the next seed. The best score that's kept is the highest that a
  game has ended with.

**Requests and the hint**
- An arrival's requests come from one way to play the numbers in the preview when it appears. The
  first request has each drop in a brick of its own, each later one takes one more drop, and coupled
  neighbors differ.
- Playing that way fills every cart in time, whatever happened before (src/solvable.stet).
- The hint's count is the fewest drops that fill all of the arrival's carts from the numbers in the
  preview. No series of drops, discards, clears and waits has fewer (src/shortest.stet).
- The way that the hint counts has a clear just when every way with that few drops has one.
- From when the arrival appears until a number leaves the chute, there's still time to fill every cart
  in that many drops. It's only tested that the panel shows the hint just then, with that count, and
  says "with clearing" just when that way has a clear.

"In time" assumes a player who can slide, clear and play a number within one beat, however short it
is. It leaves out an arrival that appears just before the third life is lost.

**Speed**
- Each filled cart raises the tempo, and a missed one doesn't. An ordinary beat gets shorter with each
  of the first 1,000 carts, and never gets longer after that.
- A hurried beat is no longer than an ordinary one, and 60 ms at most.
- Only the game's timer brings a beat, one each time that it fires. That it fires on time is only
  tested.

## What's only tested
The proofs stop at the terminal: they don't cover reading a key, keeping time or drawing.

- **Keys:** which action each one stands for, that it's taken once, and that none makes a move while
  the terminal is too small. Also when Q and Y do quit, and that no ASCII key but Ctrl-C ends a game,
  with Alt or without.
- **Time:** that the timer runs just while a game is being played and can be seen, that no key or
  resize makes a beat last longer, and that an arrival's first cart has 20 beats. Beats are timed to
  the microsecond on a simulated clock, at tempos from 0 to 1,000 filled carts. No test times them on
  a real one.
- **A terminal that takes no output:** that it costs two beats at most, that none is made up, and that
  keys then act in order. src/main.tests tries stalls of up to two minutes on a simulated terminal, and
  test/stall.py tries one on a real terminal.
- **The screen:** src/screen.tests plays generated and long games. After each step it reads the
  bricks, their labels, the chute, the rain, the carts and their couplings, the panel, the news and
  the final score off the screen, and compares them with the game, and the hint with a search of its
  own. Of the colors, it checks those of the carts, of the sums that are bound for them, of a train's
  requests in the panel and of the preview's highlight. src/paint.tests checks that the panel's two
  highlights show in every palette, and without color.
- **The carts' colors:** that in 16 colors, 256 or more, each differs from the one before it, and from
  the green and the red that mean filled and missed.
- **Chance and difficulty:** that different seeds deal different games, that plans vary from cart to
  cart, that a train's requests can go down, and the counts of filled carts at which requests take
  more drops.
- **The news of a miss:** that the way it shows has no clear unless that saves a drop.
- **Whole games:** src/model.tests plays generated games beside a plain model of the rules, and
  src/train.tests and src/clear.tests play worked examples through the keys and the screen. A player who
  holds each number just while the panel says "don't drop it yet" fills generated trains.
- **The built program:** test/run.stet plays its first two carts on a terminal, using only what the
  screen shows.

## What's checked at run time
The proofs are about calls that return. Counts, such as the number of carts, and the drawing's
indexes and arithmetic are checked as the program runs. If such a check failed, that key or beat
would be undone, and the last row would say so.
