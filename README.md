# The Hare Turns White

A hare with a slowly changing coat evades two lynxes, on a hillside where the snow line moves by a
forecast that both sides can read. Play either side against the page, or play a friend on one
screen. When a game ends, the page maps the refuges that remained each morning, says which move
decided it, and lets you replay from there. You can make hillsides of your own too, and share them
by link.

Run `stet run`, and open the address that it prints. Stet's pages are experimental, and this one has
only been tried in Chromium.

## How to play

- Every square has a height, which it shows unless it has a boulder. The ground is white above the
  day's snow line, patchy on it, and brown below it.
- Each morning the hare hops one square, molts one shade, or sits still. No step is diagonal.
- Each dusk one lynx leaps up to two steps, or both wait. A leap can turn a corner or pass over an
  animal, but can't cross a boulder.
- A lynx can land on the hare only while the hare's coat differs from the ground. The hare wins if
  it outlives the last dusk.

Press a marked square to move, and a lynx to choose it. Pick a day in the forecast to see its snow.
The page lists its keys. There are six hillsides, and each has one start that the hare can win and
another that the lynxes can. The hare is brown in both. Against the page, you get your own side's
start. The browser remembers wins against the page, even those that used Hint or Undo.

Two players choose their start, which is the hare's each time that Two players is picked. Changing
it begins a new game, and asks first if one is under way. The choice lasts through Start over and a
change of hillside. Two players earn no saved wins.

Hint turns the winning moves green, and brings the hill back to today. The hill marks the leaps of
one lynx at a time, so each lynx's button says whether it has a green one. A hint or a pounce uses the
chosen lynx, unless only the other will do.

A move, by either side, ends a preview. Each turn, the arrow keys and their highlight start from the
animal that's to move. No other shortcut repeats while it's held. The letter keys need a Latin
keyboard layout.

In a window that's wider than it's tall, from 640 by 360 up, the whole hill, the turn's heading and its
buttons are in sight together, at the browser's usual type of 16 pixels. The hill stays there while the
panels beside it are scrolled. The words grow with the browser's default type, and that takes a larger
window: 800 by 450 at 20 pixels, and 960 by 540 at 24. In a smaller one, or on a phone held upright,
you may have to scroll down to the turn's buttons.

With type from 16 to 24 pixels, in those wide windows from 640 by 360 up and at 390 by 844, nothing
scrolls sideways, no words or buttons overlap, and the start of the hillside's name shows. Where the
panels are too narrow for the type, a forecast of ten days or more is drawn a week to a row.

If the browser's graphics restart, every picture comes back by itself.

## Your own hillsides

**Making.** "Make a hillside", in the hillside dialog, opens an editor on a copy of the present
hillside and start. The game stands still meanwhile, and Cancel returns to it.

- Choose a height from 1 to 7, the boulder or an animal, and press a square. A second press takes a
  boulder away, and the editor shows the height under one. An edit that would put an animal on a
  boulder or on another animal is refused, with the reason.
- The hare's starting coat is chosen in the row called Coat. Press Brown, Patchy or White, or Tab to
  one and press Enter or Space. That's an edit like any other, and needs no press on the hill.
  The editor opens on the coat that the present game started in.
- The forecast has 1 to 14 days. Pick one to see its snow, to set its line from 0 to 7, or to remove it.
- A name has 1 to 30 characters, counted as Unicode code points, and isn't all spaces. A copy of one
  of the six starts as "My hillside".
- Each edit ends a preview. The editor then says which side the start favors, and marks and counts
  the first morning's refuges for the chosen coat. Until that's worked out, it marks nothing and Play
  is off.
- "Surprise me" draws new ground, 6 to 12 days, and a start for the side that you ask for, with a
  brown hare. It has 10 to 25 refuges on day 1, and a hare that plays well isn't caught before day 3.
  An edit calls off a surprise that's still being drawn.
- Edits are dropped only by Cancel, which leaves at once, or after a question that warns of it.
  "Surprise me" asks if the ground, animals, coat or forecast differ from the last surprise, or from
  what the editor opened on if there's been none. It doesn't ask again while a surprise is being drawn.
- While the editor holds anything but what it opened on, even a surprise or only a new name, the
  browser asks before a reload or before the tab is closed. It asks at no other time.
- Where a square would hide the one behind or beside it, the whole picture is drawn flatter.

**Playing.** Play asks first if a game is under way. An own hillside has one start, which is the
animals' squares and the hare's coat. Against the page you get the side that it favors, which is
worked out afresh each time, and the other side's button is off. Two players stay two players, and
their choice of start is kept for the six.

**Keeping.** Play lists the hillside after the six, oldest first.

- The same heights, boulders, forecast and start are the same hillside, listed once, under its latest
  name. Another coat makes another hillside, with its own card, win and link. An unchanged copy of
  one of the six is still your own, with its own card and win.
- Its card names the coat and the squares, and pictures day 1's snow, with each animal in a frame
  on its square.
- A win against the page shows on that card alone. Next offers only the twelve.
- Deleting asks first, and forgets the win too. A game on it goes on, and doesn't list it again.
- An open hillside dialog stays open when a link is pasted, and shows the same hillsides, names and wins
  as a fresh one, whichever tab changes them.
- No tab loses what another has listed. If the browser won't store a hillside, the page says so, and
  the game begins all the same.

**Sharing.** "Copy link" shows the link if the browser won't copy it. Opening a link lists its
hillside, and begins a game against the page. It asks first if the remembered game or this tab's is
under way, or the editor is open. If it would end both a game and the editor, one question names both.
The link then leaves the address, so a reload doesn't open it again.

A link is the page's address and then `#hillside=GROUND-START-FORECAST-NAME-CHECK`. Any other
spelling is refused, as is one that's cut short or breaks a limit above.

| Part | Form |
|-|-|
| GROUND | 42 characters, for a6 to g6 and so on down to g1. A height is `1` to `7`, or `a` to `g` under a boulder. |
| START | The squares of the hare, Rust and Ash, as in `b6d3f5`. Then `p` if the hare is patchy, `w` if it's white, and nothing if it's brown. |
| FORECAST | Each day's snow line, as a digit. |
| NAME | Its UTF-8, in lowercase hex. |
| CHECK | The CRC-32 (zlib's) of `GROUND-START-FORECAST-NAME`, as 8 lowercase hex digits. |

## After a reload

- The browser remembers the game after every move, Undo, replay and new game, and opening the page
  brings it back, with the lynx that was chosen then. A hint or a preview isn't remembered.
- A saved game is dropped whole if it can't be read, has a move that the rules forbid, or has a start
  that favors the page. The page then opens First Snow as the hare, and keeps the saved wins.
- So is a legal game in which the page gives up a forced win, since the page never played it. It
  takes the solution to tell, as it does to tell whom an own hillside favors. Until then a game
  against the page is shown, but takes no move and shows no result. A game on one of the six in
  which the page has yet to move has nothing to check, and doesn't wait.
- No tab changes another's game. The game that changed last is remembered, and opening a tab isn't
  a change.
- If the browser won't store the game, play goes on without a warning, and a reload starts afresh.

## The rules that it keeps

### Proved

`stet prove` proves these for every hillside, forecast and position on the 7 by 6 grid. They're about
what the page works out, and [showing it is only tested](#where-the-proofs-stop).

A side has a *forced win* if it can win whatever the other does, and a start *favors* that side. The
page *solves* a hillside, which takes a moment, to learn who has a forced win in every position.

**The game**

| Rule | In site/src/rules |
|-|-|
| The legal moves are exactly those in "How to play", and each changes only the square or the coat that it names. | rulebook.stet |
| The hare is caught only on ground that differs from its coat. | game.stet |
| A coat changes by at most one shade a turn, and a molt takes the hare's whole turn. | game.stet |
| Each day's ground is exactly what the forecast says, and no move changes the forecast. | hill.stet, game.stet |
| The lynxes win exactly when the hare is caught, and the hare exactly when it outlives the last dusk. A day is two turns. Every legal move is offered until the game ends, and no other. | game.stet |
| A square is a *refuge* exactly when it has no boulder, and a hare that woke there could survive to the end against any play. That depends on the morning, the coat and where the lynxes stand. | refuges.stet, solver.stet, survival.stet |
| The page's move is legal, and never gives up a forced win. Its hare, starting in a refuge, is never caught. | computer.stet |
| A hare's move counts as "caught at dusk" exactly when a lynx could then land on it. | game.stet |

**Playing,** after any moves, hints, undos, reloads and changes of hillside, whatever was in storage

| Rule | In site/src |
|-|-|
| A game begins from the chosen hillside's start, in that start's coat, and goes on only by legal moves. | contest.stet, rules/game.stet |
| On the six, the hare starts brown, and you never get the start that's meant for the page's side. That each start really favors its side is only tested. | contest.stet, levels.stet |
| An own hillside favors nobody until it's solved, and then the side with a forced win. Against the page, you get that side. | contest.stet |
| Hints, maps and the page's moves are worked out for the game's own ground and forecast. | contest.stet |
| You can't move for the page. Once it has a forced win, you can't win without taking moves back. | contest.stet |
| A move or an undo never changes the hillside, the players or the start. A move leaves the earlier ones as they were. | contest.stet |
| A hint lists exactly the moves that keep a forced win. If there's none, it advises Undo exactly when your side had a forced win on one of its earlier turns. | contest.stet, rules/computer.stet |
| A press moves the chosen lynx whenever that lynx can leap there. A hint picks the other lynx exactly when only that one has a winning leap. | rules/game.stet, contest.stet |
| Today's picture has the game's own day and animals. After a hint, a square is green exactly when pressing it keeps a forced win. | picture/scene.stet, rules/game.stet |
| There are no maps until the game is over and solved. Then each day that was played has one, with that morning's animals, the coat that you asked for, and exactly their refuges, each counted once. | contest.stet, rules/refuges.stet |
| A green square is a refuge, or a winning move, for the hill, day, coat and lynxes in the same picture. A morning's picture marks all of its refuges. | picture/scene.stet |
| The deciding move is the last one that changed who had a forced win. | contest.stet |
| A saved game reads back with the same hillside, players, start, moves and chosen lynx, and no hint. It comes back with all of its moves, or not at all. | saved_game.stet |
| A game against the page takes no move, marks none and has no result until it's known that the page gave up no forced win in it, and, on an own hillside, that you have the favored side. | contest.stet, picture/scene.stet |
| A game that fails that check is dropped for First Snow. If nobody has moved yet, you only change sides. A game that passes is left as it was. | contest.stet |

**Making and sharing hillsides,** after any edits, however late the solving ends

| Rule | In site/src |
|-|-|
| A press in the editor is refused exactly when an animal would share a square with a boulder or another animal. Otherwise it changes just the height, boulder or animal that you chose. | rules/design.stet |
| Choosing a coat changes just the coat. No press on the hill or edit to the forecast changes it. | rules/design.stet |
| The editor's favored side and refuges are for the ground, forecast, squares and coat that it holds now. It marks all of day 1's refuges, or none while it's solving or showing another day. | draft.stet, picture/scene.stet |
| A surprise has 6 to 12 days, a brown hare and 10 to 25 refuges on day 1, and favors the side that you asked for. That one is ever found is only tested. | surprise.stet |
| A link reads back as the same hillside and name, and is refused if it's cut short. One with no letter for a coat can only open with a brown hare. | link.stet |
| Two hillsides count as the same one in your list exactly when they have the same heights, boulders, forecast, squares and coat, whatever their names. | link.stet |

### Where the proofs stop

These are tested, and not proved.

- **The screen:** its words, buttons and paint. With motion on, the painted snow and animals, and the
  hare's coat, take up to two seconds to catch up with the marks.
- **The controls:** which square, day, coat or lynx a press or a key asks for, and how far Undo goes.
- **The browser:** storing and fetching games, hillsides and wins, and getting a link to and from the
  address.
- **Looking up a hillside's ground and start** for a new game. The claims use the same lookup as the
  game does, in hillside.stet, so they wouldn't notice a slip in it.
- **That a hare that plays well isn't caught before day 3 on a surprise.** It has a claim, but that
  trusts the surprise's own code to cut the forecast to two days.
- **That nothing crashes** while one of the six is loaded, or a saved game is written or read.

### Checked as the page runs

- A solution that comes from the worker is compared with the game's hill, or the editor's, and dropped
  if they differ.
- An own hillside is held to its limits whenever one is made, or read from a link or storage.
- What's read from a link is spelled again, and opens only if that gives the same text, with its check.
- A previewed day has to be in the forecast, and a replay has to start from a turn that was played.

### Only tested

- That the screen shows the right refuges. A second solver, in rules/model.tests, agrees with the
  page's on every morning, coat and pair of lynxes on the six hillsides. After one whole game on each,
  the maps, the squares' labels and the banner are compared with it for every morning in every coat,
  and the canvas for every morning in one coat.
- That the painted snow is the forecast's, on every square and day of each hillside. With motion on,
  it's read back through False Spring's snowfall and thaw.
- That the forecast chart and the words show what the rules worked out, mostly on First Snow.
- That each of the twelve starts can be won by its side.
- That the page's hare puts off a certain capture, and its lynxes hasten one.
- The controls: turns, keys, the focus, touch, previews, Hint, Undo, replays, starts and saved wins.
- That each change is saved and brought back, with two tabs, and with storage that's full or refused.
  Random games on First Snow show the same hints and replies with reloads as without.
- The editor's controls by touch and keys, its edits to the forecast, and that Cancel leaves the game.
- When "Surprise me", a link and a reload ask about work in the editor, after random edits, and that
  declining keeps it.
- That the editor opens on the game's first coat, and that each coat can be chosen in three windows.
  An own card's words and picture.
- That a game, a card, a win and a link from before there was a choice of coat open as they did.
- That a surprise's ground runs downhill, and that the page's hare lasts to day 3 on it.
- Listing, renaming, winning and deleting own hillsides, with three tabs, and with storage that's full
  or refused. That an open dialog follows them. What opening a link asks, even over another question,
  and that a declined or damaged one changes nothing.
- That most of every square is in sight on random ground, and that the six aren't flattened. On a
  checkerboard of 7s and 1s, each square's height, snow and press are tried in three windows.
- That every square without a boulder shows its own height, in front of the animals and marks, in
  type of at least 12 pixels.
- What's in sight, in 19 wide windows from 640 by 360 to 2560 by 1440. With type from 16 to 24
  pixels, a script measures each word and control of the fullest screens, in windows drawn at random.
- That the built site solves First Snow with a real worker, a late one or none, and keeps the chart's
  colors in high contrast, and that its small maps show each refuge's ground and each boulder. That
  the editor keeps up with a late worker, and that a link can be loaded, pasted, or shown when the
  clipboard refuses it. That the hill and the cards are as they were two seconds after the browser's
  graphics restart. Page tests can't do those, so the scripts in test/ do. They need Python and
  Chromium, and `stet test --scripts` runs them.

## The code

In site/src, rules/ has the game and its solver, picture/ paints the canvas, and views/ has the
markup. contest.stet ties a game to its players, solution and hint, and session.stet holds the one
that's being played, and stores it as saved_game.stet writes it. staging.stet picks the day that the
picture shows, and picture/scene.stet says what's in it. The solver works back from the last dusk
through all 222,264 positions of each turn, in a worker.

draft.stet ties a hillside that's being made to its solution, and editor.stet holds it. shelf.stet
stores the finished ones. link.stet spells a link, and sharing.stet copies and opens one.

The page uses Stet's look, icons, dialog, toasts and shortcuts. It leaves out extra/undo, since a game
already keeps every position for the maps; extra/data_table, since the forecast is a chart with
nothing to sort; tabs, since choosing a side or a start begins a game and doesn't switch a panel;
and `storage.records`, since a plain key for each hillside tells at once whether it was stored. A
refused move or edit isn't a toast, since it's explained beside the buttons until the next one.
