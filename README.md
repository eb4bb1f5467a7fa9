# The Hare Turns White

This is a board game in a web page, for anyone who likes a short puzzle with no luck in it. A hare
with a slowly changing coat evades two lynxes, on a hillside where the snow falls exactly as forecast.
You can play either side against the page, or play a friend on one screen. When a game ends, the page
maps the squares where the hare could have been safe, and lets you replay from any morning. There are
six hillsides, and you can make your own and share them by link.

## How to play

Run `stet run` in this folder, and open the address that it prints. Stet's pages are experimental, and
this one has only been tried in Chromium.

- Every square has a height, which it shows unless it has a boulder. The ground is white above the
  day's snow line, patchy on it, and brown below it. Both sides can read every day's line in the
  forecast.
- Each morning the hare hops one square, molts one shade, or sits still. No step is diagonal.
- Each dusk one lynx leaps up to two steps, or both wait. A leap can turn a corner or pass over an
  animal, but can't cross a boulder.
- A lynx can land on the hare only while the hare's coat differs from the ground. The lynxes win if
  one does, and the hare wins if it outlives the last dusk.

Press a marked square to move, and a lynx to choose it. Pick a day in the forecast to see its snow.

### An example game

The page first opens on First Snow, and you are the hare. Squares are named as in chess, from a1 at the
bottom left to g6 at the top right. You are brown, on b6, at height 6. The lynxes are Rust, on d3, and
Ash, on f5. The forecast puts the snow line at 7 for two days, and then at 5.

1. Press **Sit still**. You match the brown ground, so you are hidden. Ash leaps to e6.
2. Press **Sit still** again. Ash leaps to c6, right beside you.
3. Snow has covered b6, and the page says "Exposed: brown coat on white ground". Press **Sit still**
   once more. Ash pounces, and the page says "Caught on day 3".

Now the page maps each morning's *refuges*. A refuge is a square with no boulder where a hare that woke
there could survive to the end against any play. It depends on the morning, the coat and where the
lynxes stand. The page frames them in green, and here they are `o`. The animals are `H`, `R` and `A`,
and a boulder is `#`.

```
    Day 1 ✓          Day 2 ✓          Day 3 ✗
    18 refuges       22 refuges       19 refuges

6   o H o o o . o    o H o o A o o    . H A . . o o
5   o o o # . A o    o o o # o o o    o o . # o o o
4   o o o o o . o    o o o o o o o    o o o o . o o
3   o # o R . . .    o # o R . . .    o # . R . . o
2   . . . . . # .    o . . . . # .    o o . . . # .
1   . . . . . . .    . . . . . . .    o . . . . . o
    a b c d e f g    a b c d e f g    a b c d e f g
```

A ✓ means that the hare's own square was a refuge too. The page says "The hare woke in a refuge on day
2, but that morning's move gave it up for good.", and a moment later turns the hill to that morning.
Press **Replay from day 2**, and then **Hint**. Two moves turn green: a hop to b5, and **Molt patchy**.

## What is proved

A side has a *forced win* if it can win whatever the other does, and a start *favors* that side. The
page *solves* a hillside, which takes a moment, to learn who has a forced win in every position.

`stet prove` proves the following for every hillside, forecast and position on the 7 by 6 grid. It
holds after any moves, hints, undos, reloads and changes of hillside, whatever was in storage. Files
are named from site/src.

- **The game follows the rules above.** It begins from the chosen hillside's start, in that start's
  coat. Every legal move is offered until it ends, and no other, and each changes only the square or
  the coat that it names. A day is two turns, so a molt takes the hare's whole day. Each day's ground
  is what the forecast says, and no move changes the forecast. (rules/rulebook.stet, rules/game.stet,
  rules/hill.stet, contest.stet)
- **The maps are right.** There are none until the game is over and solved. Then each day that was
  played has one, with that morning's animals, the coat that you asked for, and exactly their refuges,
  each counted once. The deciding move is the last one that changed who had a forced win.
  (rules/refuges.stet, rules/solver.stet, rules/survival.stet, contest.stet)
- **The page never errs.** Its move is legal, and never gives up a forced win. So its hare, starting
  in a refuge, is never caught, and once it has a forced win you can't win without taking moves back.
  (rules/computer.stet, contest.stet)
- **Hints and warnings are true.** A hint lists exactly the moves that keep a forced win. If there's
  none, it advises Undo exactly when your side had a forced win on one of its earlier turns. A hare's
  move counts as "caught at dusk" exactly when a lynx could then land on it. (contest.stet,
  rules/computer.stet, rules/game.stet)
- **Nothing is mixed up.** Hints, maps and the page's moves are worked out for the game's own ground
  and forecast, and today's picture has the game's own day and animals. A green square is true of the
  hill, day, coat and lynxes in the same picture. A morning's picture marks all of its refuges, and
  after a hint a square is green exactly when pressing it keeps a forced win. (contest.stet,
  picture/scene.stet)

Some of [the finer rules](#the-finer-rules) are proved too, and each of those says so.

## What is only tested

The proofs are about what the page works out. They stop at the screen, the controls and the browser,
and `stet test --scripts` tests those.

- **What you see is only tested:** the words, buttons, paint and layout. A second solver agrees with
  the page's on every morning, coat and pair of lynxes on the six hillsides, and a whole game's maps on
  each are compared with it. The painted snow is read back for every square and day of the six. The
  words and the forecast chart are tried mostly on First Snow, and the layout in a sample of windows.
- **The controls are only tested,** by mouse, touch and keys. That covers which square, day, coat or
  lynx a press asks for, how far Undo goes, the editor's changes to the forecast, and when the page
  asks a question.
- **The browser's part is only tested:** storing and fetching games, hillsides and wins, and getting a
  link to and from the address. The tests use several tabs, full or refused storage, data from older
  versions, a worker that's late or missing, and a restart of the graphics.
- **Looking up a hillside's ground and start is only tested.** The claims use the same lookup as the
  game does, in hillside.stet, so they wouldn't notice a slip in it. It's also only tested that nothing
  crashes while one of the six is loaded, or a saved game is written or read.
- **So is each finer rule that doesn't say that it's proved.**

A few things are checked each time, as the page runs. A solution from the worker is dropped if it isn't
for the game's hill, or the editor's. An own hillside is held to its limits whenever one is made or
read. A link opens only if spelling its hillside again gives the same text. A previewed day has to be
in the forecast, and a replay has to start from a turn that was played.

## The finer rules

### Sides, starts and wins

- Each of the six has one start that the hare can win, and another that the lynxes can.
- On the six the hare starts brown, and against the page you get the start that's meant for your own
  side. (Proved in levels.stet, players.stet and contest.stet.)
- Two players choose their start, which is the hare's each time that Two players is picked. Changing it
  begins a new game, and asks first if one is under way. The choice lasts through Start over and a
  change of hillside, even by way of an own hillside.
- An own hillside has one start, which is the animals' squares and the hare's coat. It favors nobody
  until it's solved, and then the side with a forced win. Against the page you get that side. (Proved
  in contest.stet.)
- That side is worked out afresh each time, and the other side's button is off. You keep it when you go
  on to one of the six. Two players stay two players.
- Pressing the card of the hillside that you're on only closes the dialog.
- The browser remembers wins against the page, even those that used Hint or Undo. Two players earn no
  saved wins. After a win, Next offers one of the twelve starts that you have yet to win, and never an
  own hillside.

### Moves, hints and keys

- You can't move for the page. A move or an undo never changes the hillside, the players or the start,
  and a move leaves the earlier ones as they were. (Proved in contest.stet.)
- A press moves the chosen lynx whenever that lynx can leap there. A hint picks the other lynx exactly
  when only that one has a winning leap. (Proved in rules/game.stet and contest.stet.)
- A pounce is made by the other lynx if only that one can reach. The hill marks the leaps of one lynx
  at a time, so after a hint each lynx's button says whether it has a green one.
- The page's hare puts off a certain capture, and its lynxes hasten one.
- A hint, or a move by either side, ends a preview and brings the hill back to today.
- The page lists its keys. Each turn, the arrow keys and their highlight start from the animal that's to
  move. No other shortcut repeats while it's held. The letter keys need a Latin keyboard layout.

### Making a hillside

"Make a hillside", in the hillside dialog, opens an editor on a copy of the present hillside and its
start, in the coat that the game started in. The game stands still meanwhile, and Cancel returns to it.

- Choose a height from 1 to 7, the boulder or an animal, and press a square. A second press takes a
  boulder away, and the editor shows the height under one. A refused press is given its reason.
- A press is refused exactly when an animal would share a square with a boulder or another animal.
  Otherwise it changes just the height, boulder or animal that you chose. (Proved in rules/design.stet.)
- The hare's starting coat is chosen in the row called Coat. Press Brown, Patchy or White, or Tab to
  one and press Enter or Space. That's an edit like any other, and needs no press on the hill.
- Choosing a coat changes just the coat, and no press on the hill or edit to the forecast changes it.
  (Proved in rules/design.stet.)
- The forecast has 1 to 14 days. Pick one to see its snow, to set its line from 0 to 7, or to remove it.
- A name has 1 to 30 characters, counted as Unicode code points, and isn't all spaces. A copy of one
  of the six starts as "My hillside".
- Each edit ends a preview. The editor then says which side the start favors, and counts the first
  morning's refuges. Play is off until that's worked out.
- That side and those refuges are for the ground, forecast, squares and coat that the editor holds now,
  however late the solving ends. It marks all of day 1's refuges, or none while it's solving or showing
  another day. (Proved in draft.stet and picture/scene.stet.)
- "Surprise me" draws a hillside with 6 to 12 days, a brown hare, 10 to 25 refuges on day 1, and a start
  that favors the side that you ask for. (Proved in surprise.stet. That one is ever found is only
  tested.)
- A surprise has new ground, which runs downhill, and keeps the name. An edit calls off one that's
  still being drawn. A hare that plays well on it isn't caught before day 3. That has a claim, but the
  claim trusts the surprise's own code to cut the forecast to two days, so it counts as only tested.
- Edits are dropped only by Cancel, which leaves at once, or after a question that warns of it.
  "Surprise me" asks if the ground, animals, coat or forecast differ from the last surprise, or from
  what the editor opened on if there's been none. It doesn't ask again while a surprise is being drawn.
- While the editor holds anything but what it opened on, even a surprise or only a new name, the
  browser asks before a reload or before the tab is closed. It asks at no other time.
- Play asks first if a game is under way.

### Keeping a hillside

- Play lists the hillside after the six, oldest first.
- Two hillsides are the same one exactly when they have the same heights, boulders, forecast, squares
  and coat, whatever their names. (Proved in link.stet.)
- Each is listed once, under its latest name, with its own card, win and link. An unchanged copy of one
  of the six is still your own.
- Its card names the coat and the squares, and pictures day 1's snow, with each animal in a frame on its
  square. A win against the page shows on that card alone.
- Deleting asks first, and forgets the win too. A game on it goes on, and doesn't list it again.
- An open hillside dialog stays open when a link is pasted, and shows the same hillsides, names and wins
  as a fresh one, whichever tab changes them. No tab loses what another has listed.
- If the browser won't store an own hillside or its win, the page says so, and play goes on.

### Sharing a hillside

- "Copy link" shows the link if the browser won't copy it.
- Opening a link lists its hillside, and begins a game against the page. The link then leaves the
  address, so a reload doesn't open it again.
- A link asks first if the remembered game or this tab's is under way, or the editor is open. If it
  would end both a game and the editor, one question names both, and it replaces any other question
  that's showing. A link that's declined or refused changes nothing.
- A link reads back as the same hillside and name, and is refused if it's cut short. One with no letter
  for a coat can only open with a brown hare. (Proved in link.stet.)
- A link is the page's address and then `#hillside=GROUND-START-FORECAST-NAME-CHECK`. Any other spelling
  is refused, as is one that breaks a limit of the editor's.

| Part | Form |
|-|-|
| GROUND | 42 characters, for a6 to g6 and so on down to g1. A height is `1` to `7`, or `a` to `g` under a boulder. |
| START | The squares of the hare, Rust and Ash, as in `b6d3f5`. Then `p` if the hare is patchy, `w` if it's white, and nothing if it's brown. |
| FORECAST | Each day's snow line, as a digit. |
| NAME | Its UTF-8, in lowercase hex. |
| CHECK | The CRC-32 (zlib's) of `GROUND-START-FORECAST-NAME`, as 8 lowercase hex digits. |

### After a reload

- The browser remembers the game after every move, Undo, replay and new game, with the lynx that was
  chosen then, and opening the page brings it back. A preview isn't remembered.
- A saved game reads back with the same hillside, players, start, moves and chosen lynx, and no hint.
  It comes back with all of its moves, or not at all. (Proved in saved_game.stet.)
- It's dropped if it can't be read, has a move that the rules forbid, or has a start that favors the
  page. The page then opens First Snow as the hare, and keeps the saved wins.
- A game against the page takes no move, marks none and has no result until it's known that the page
  gave up no forced win in it, and, on an own hillside, that you have the favored side. One that fails
  this check is dropped for First Snow, since the page never played it, but if nobody has moved you
  only change sides. One that passes is left as it was. (Proved in contest.stet and picture/scene.stet.)
- That check takes the solution, and the game is shown meanwhile. A game on one of the six in which the
  page has yet to move has nothing to check, and doesn't wait.
- No tab changes another's game. The game that changed last is remembered, and opening a tab isn't
  a change.
- If the browser won't store the game, play goes on without a warning, and a reload starts afresh. A win
  on one of the six that it won't store shows only until a reload.
- Games, cards, wins and links from before there was a choice of coat open as they did.

### Windows and pictures

- In a window that's wider than it's tall, from 640 by 360 up, the whole hill, the turn's heading and
  its buttons are in sight together, at the browser's usual type of 16 pixels. The hill stays there
  while the panels beside it are scrolled.
- The words grow with the browser's default type, and that takes a larger window: 800 by 450 at 20
  pixels, and 960 by 540 at 24. In a smaller one, or on a phone held upright, you may have to scroll
  down to the turn's buttons.
- With type from 16 to 24 pixels, in those wide windows from 640 by 360 up and at 390 by 844, nothing
  scrolls sideways, no words or buttons overlap, and the start of the hillside's name shows. Where the
  panels are too narrow for the type, a forecast of ten days or more is drawn a week to a row.
- A square's height is in front of the animals and marks, in type of at least 12 pixels.
- Most of every square is in sight. Where one would hide the square behind or beside it, the whole
  picture is drawn flatter, which none of the six is.
- A small map shows each refuge's ground and each boulder. The forecast chart keeps its colors in high
  contrast.
- With motion on, the painted snow and animals, and the hare's coat, take up to two seconds to catch up
  with the marks. If the browser's graphics restart, every picture comes back by itself in that time.

## The code

In site/src, rules/ has the game and its solver, picture/ paints the canvas, and views/ has the markup.
site/style.css lists the page's three layouts. The solver works back from the last dusk through all
222,264 positions of each turn, in a worker.

- players.stet says who is playing, and contest.stet ties a game to its players, solution and hint.
  session.stet holds the one that's being played, and stores it as saved_game.stet writes it.
- staging.stet picks the day that the picture shows, and picture/scene.stet says what's in it.
- draft.stet ties a hillside that's being made to its solution. unsaved_work.stet adds its name, and
  says when dropping it would be a loss. editor.stet holds that work, and shelf.stet stores the finished
  hillsides.
- link.stet spells a link, and sharing.stet copies and opens one. leaving.stet asks before a game or the
  editor is left.

The page tests share their steps in player.tests, and readme.tests plays the example above. The scripts
in test/ try what a page test can't, on the built site, and need Python and Chromium. The second solver
in rules/model.tests, rules/rulebook.stet, the spec functions, the scripts' own `link` and the texts in
old_data.tests look like copies on purpose. Keep them apart from the code that they check.

The page uses Stet's look, icons, dialog, toasts and shortcuts. It leaves out extra/undo, since a game
already keeps every position for the maps; extra/data_table, since the forecast is a chart with
nothing to sort; tabs, since choosing a side or a start begins a game and doesn't switch a panel;
and `storage.records`, since a plain key for each hillside tells at once whether it was stored. A
refused move or edit isn't a toast, since it's explained beside the buttons until the next one.
