# The Hare Turns White

A hare with a slowly changing coat evades two lynxes, on a hillside where the snow line moves by a
forecast that both sides can read. Play either side against the page, or play a friend on one
screen. When a game ends, the page maps the refuges that remained each morning, says which move
decided it, and lets you replay from there.

Run `stet run`, and open the address that it prints. Stet's pages are experimental, and this one has
only been tried in Chromium.

## How to play

- Every square has a height. The ground is white above the day's snow line, patchy on it, and brown
  below it.
- Each morning the hare hops one square, molts one shade, or sits still. No step is diagonal.
- Each dusk one lynx leaps up to two steps, or both wait. A leap can turn a corner or pass over an
  animal, but can't cross a boulder.
- A lynx can land on the hare only while the hare's coat differs from the ground. The hare wins if
  it outlives the last dusk.

Press a marked square to move, and a lynx to choose it. Pick a day in the forecast to see its snow.
The page lists its keys. There are six hillsides, and each has one start that the hare can win and
another that the lynxes can. Two players get the hare's start. The browser remembers wins against
the page, even those that used Hint or Undo, but not a game that's under way.

## The rules that it keeps

`stet prove` proves these for every hillside, forecast and position on the 7 by 6 grid.

| Rule | In site/src/rules |
|-|-|
| The hare is caught only on ground that differs from its coat. | game.stet |
| A coat changes by at most one shade a turn, and a molt takes the hare's whole turn. | game.stet |
| Each day's ground is exactly what the forecast says, and no move changes the forecast. | hill.stet, game.stet |
| A square without a boulder is listed as a refuge if, and only if, a hare that woke there could survive to the end against any play. That's for one morning, one coat and where the lynxes stand. | refuges.stet, solver.stet |
| The page's move is legal, and never gives up a forced win. Its hare, starting in a refuge, is never caught. | computer.stet |
| A hint lists exactly the moves that keep a forced win. | computer.stet |
| A hare's move counts as "caught at dusk" exactly when a lynx could then land on it. | game.stet |

survival.stet defines "survive against any play", and the solver's table is proved against it.

These are only tested, by `stet test`:

- That the moves allowed by `is_legal`, on which the proofs rest, are the hops and leaps above.
- That the canvas, the forecast chart, the maps and the words show what the rules worked out, for
  the right day and position.
- That each of the twelve starts can be won by its side.
- That the page's hare puts off a certain capture, and its lynxes hasten one.
- The controls: turns, keys, touch, Undo, replays and saved wins.

## The code

In site/src, rules/ has the game and its solver, picture/ paints the canvas, and views/ has the
markup. session.stet holds the game that's being played, and staging.stet decides what the picture
shows. The solver works back from the last dusk through all 222,264 positions of each turn, in a
worker.

The page uses Stet's look, icons, dialog and shortcuts. It leaves out extra/undo, since a game
already keeps every position for the maps; extra/data_table, since the forecast is a chart with
nothing to sort; tabs, since choosing a side starts a game and doesn't switch a panel; and toasts,
since a refused move is explained beside the turn's buttons, until the next move.
