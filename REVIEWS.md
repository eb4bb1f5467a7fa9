# Reviews

## 2027-01-08, of 0e00138

One small bug was found. No refuge, verdict, hint or move of the page's was wrong.

### What was tried

All of it was on the built site in Chromium, with real presses and keys.

- 79 random own hillsides, of 1 to 14 days, in every coat, with up to 60% boulders, in four windows.
  Each was opened by link, edited ten times, and played to its end with hints, undos and reloads. The
  editor's verdicts, the links, the hints, the page's moves, the saved wins and 666 mornings' refuges
  all agreed with a solver that was written apart from the page's.
- 19 odd names through the editor, a reload and a link. Among them were Unicode spaces, a byte order
  mark, a NUL, and 30 and 31 emoji.
- A link that's pasted over another link, a question, the editor, a surprise and the hillside dialog,
  and Back and Forward while it asks.
- Double clicks, a held Enter, keys behind a dialog and in the name field, and 44 surprises.
- Two tabs that both win, full storage, and a game, card and win that the page of dd87b85 had stored.
- The longest name and forecast in 14 windows, the coats by touch, and high contrast.

### Bugs

**1. The open hillside dialog misses a hillside or a win that its own tab adds.** Nothing is lost,
and closing and opening the dialog puts it right.

- Input: in a fresh browser, open the hillside dialog. Paste the page's address into that tab, with
  `#hillside=6677766556f65544554443c3333322222b21111111-b6d3f5w-775230-414141-93174bb6` after it.
- Right answer: the dialog has a card for "AAA" after the six, or else closes on the new game.
  README.md says "Opening a link lists its hillside", and the open dialog does follow other tabs.
- What it did: the game on "AAA" began behind the dialog. Six seconds later the dialog was still open
  with only the six, so the link looks as if it wasn't kept.
- Likewise for a win: open
  `#hillside=6677766556f65544554443c3333322222b21111111-b6d3f5-7-4f6e65-8ba53bd7`, press Sit still,
  and open the dialog in the second before the page replies. The hare wins, and README.md says that a
  win shows on its card. Five seconds later the card for "One" had no "Won as hare".

### For the owner to decide

Each of these was seen. They look deliberate or are known, but could hurt a player.

1. **Work in the editor is easily lost.** A reload or "Surprise me" drops it with no question and no
   way back. If a game is under way too, a pasted link asks only "Leave this game?", and Leave drops
   the edits as well.
2. **With full storage, a win on one of the six is shown and then lost.** First Snow's card says "Won
   as hare", with no warning, and after a reload it doesn't. A game under way goes silently too, as
   README.md says.
3. **An idle tab replaces another's game without asking.** Open two tabs, play a move in the second,
   and close it. Press Two players in the first, and the remembered game is gone. A link does ask.
4. **A hillside is renamed without a word.** A friend's link to the same hillside replaces your name
   for it. So does making it again in the editor, which turned "AAA" into "My hillside".
5. **The painted hare is about a second behind its refuges.** With motion on, choose White in the
   editor on First Snow. The white hare's 11 refuges are marked at once, around a hare that's still
   brown. The ticket asks that every refuge is for "the coat that's shown with it".
6. **A win on a spring thaw says "The hare lives to see winter".** That was with a white hare and the
   forecast 0, 3, 5, 7.

## 2027-01-08, of 1c4c597

This looked where the review above didn't, and found one more small bug. The code hasn't changed
since that review, so its bug and its six questions are still open.

### What was tried

All of it was in Chromium, on the built site. A link and a surprise were also tried under `stet run`.

- 60 random games for two players, 39 on the six and 21 on own hillsides, each then replayed from a
  random day to a second ending. In 44 of the 120 endings, the forced win had changed sides more than
  once. The hare's marks, "caught at dusk", the pounces, the hint's advice and which lynx it names on
  1,442 turns, each deciding move, and 3,396 small maps, in every coat, all agreed with a solver that
  was written apart from the page's.
- 2,927 random presses, keys, resizes, links and reloads, with no error and no missing panel.
- Copy link, pasted back from the real clipboard, on a secure page and on a plain HTTP one.
- Links with a query, with index.html, with good and bad percent escapes, and with a trailing dot.
- Going offline, a worker's script that's garbled or cut short, 30 surprises in a row, and leaving the
  page and coming Back while it thinks or solves.
- Double taps, a swipe across the forecast, quick repeats of Undo, Add a day and Remove day, keys
  after a card is deleted, and a name from an input method or with half an emoji.
- Windows down to 320 by 200, larger default type, and a restart of the browser's graphics process.
- Long lists. The hillside dialog opens in under a second with 300 cards, and in 14 with 2,500.

### Bugs

**1. The hill goes blank when the browser's graphics restart, and stays blank.** Browsers do that
after a driver's reset, or to free memory. Nothing is lost, and a move or a preview brings it back.

- Input: start Chromium with its canvases on the GPU. Without one, that's `--enable-gpu --use-gl=angle
  --use-angle=swiftshader --ignore-gpu-blocklist --enable-unsafe-swiftshader
  --enable-gpu-rasterization`. Open First Snow, send the DevTools command `Browser.crashGpuProcess`,
  and touch nothing.
- Right answer: the hill is painted again, since the browser gives the canvas back with
  `contextrestored`. The page says "Hop to a marked square", and README.md gives the paint two seconds
  to catch up.
- What it did: eight seconds later there was no ground, snow, boulder or mark, only the animals, the
  leaves and the heights on the dark page. With reduced motion the animals were gone too, and still
  were after 30 seconds.

### For the owner to decide

Both were seen. Neither loses anything.

1. **Small windows only fit at the browser's usual type size.** README.md says that the hill and the
   turn's buttons are in sight together from 640 by 360 up. On First Snow in that window, with a
   default font of 24 pixels, the buttons end 39 pixels below it, the hillside's name is squeezed to
   nothing, and the page scrolls sideways by 78. It also scrolls sideways there at 20 pixels, and in
   390 by 844 at 24.
2. **The letter keys need a Latin layout.** With a Russian one, the S key sends "ы", and the hare
   doesn't sit still.
