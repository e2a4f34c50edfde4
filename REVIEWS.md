# Reviews

## 2027-01-07, at 4cac462
**No bug found.**

Tried, on the built server:
- 400 lone players blundered through all hundred orders, mixing random calls, changes of grips,
  `back` and hints. In about 127,000 steps nothing panicked, the shares added up and stayed within
  120 kg, `back` changed no beat or breath, and none of 31,000 advised moves was refused or stuck. A
  hundred of them then followed the foreman from where they'd got to, and each delivered.
- Hints that race with new orders, a nudge and a second call during a wait, hanging up during a wait,
  over 2,000 crews, and 30 real minutes of silence, with and without news arriving.
- Odd text: control characters, bad UTF-8, emoji, CRLF, lines of 400, 401 and 200,000 bytes, and
  numbers out of range.
- The book: ties, a delivery with a hint, a kill and restart, a linked folder, a second server, files
  that were cut short, altered or missing, a folder replaced while in use, and failing writes. A
  damaged book stopped the server from starting, and nothing was confirmed that wasn't saved.

Not tried: a full book of a million deliveries.

### For the owner to decide
README.md or NOTES.md allows each of these, but each could hurt a player.
1. **One missing letter loses a piano.** A lone player at beat 12 who types `order 40` for
   `orders 40` starts again at once, with no question, and `back` can't undo it. Any member can do
   the same to a crew while no other player has hold.
2. **A stranger can take a crew's record.** ann lines order 1 up at the tram and hangs up. eve joins
   that crew, types `hold 1` and `push n`, and gets "a new record" of 26 beats under her own name,
   without ann's. A stranger can also join a working crew, dismiss its porters, and add to its beats
   with `rest`.
3. **The foreman's route can rank.** Take his hints in one crew, and type the same calls in another.
   That delivery is unmarked, and set the record for order 1.
4. **`back` passes through a neighbor.** On order 1, type `hold 1`, `hire 3`, `pull 13`, `rest`,
   `rest`, `back`. The piano jumps over the postman, who is in the lane. This is the open question in
   NOTES.md.
5. **Crewmates can get a player cut off who is reading everything.** If two of them each paste 60
   `order` lines while that player waits for a street's first hint, the player gets "You fell too
   far behind." and is disconnected. It didn't happen with one such crewmate, or without the hint.

## 2027-01-07, at 2bb9da3
**One small bug found.**

### Bugs
1. **Pushes that disagree can go diagonally when the weaker axis has under half the force.**
   - **Input.** In a new crew on order 1, type `hold 1`, `hire 2`, `hire 3`, `hire 4`, `hire 5`,
     `porter 2 push e`, `porter 4 push e`, `porter 5 push se`, `porter 3 push n`, `push n`.
   - **Right answer.** "The piano slides 1 square east." The pushes come to 2.71 carriers' force east
     and 1.29 north, which is 48% of it. NOTES.md allows a diagonal "only if the weaker axis has at
     least half of the stronger one's force", and there's room to the east.
   - **What it did.** It tried northeast, said "STUCK: porter 5, at the left side, would walk into
     the wall.", and spent a beat. On order 12, where there's room, the same five directions at other
     grips took it northeast.
   - It's rare: such pushes came up 3 times in the random play below, and need five or six carriers.

Tried, on the built server, where the review above didn't look:
- Crews of two to six players, with porters, on all hundred orders, against a separate model of the
  rules and of the true rectangle. In 6,500 moves, 3,000 stuck corners and 1,100 `back`s, the only
  difference was bug 1. That compared who is waited for, how calls combine, the length of a run, the
  beats, each share, each breath, the corner and square that are named, and the pictures. All hundred
  crews delivered.
- A full book: 999,990 deliveries with the longest names, written by a scratch copy of the program,
  and then 14 real ones at once. Ten were entered, and four were told that it's full. The best three
  were right for every order, and `records` was the same after a kill. It starts in 3 seconds, takes
  250 MB, and answers at once.
- 300 tied deliveries at once, of which only the first was a record. With SIGTERM or SIGINT among
  them, all 300 were saved. With SIGKILL, the book had no fewer than had been confirmed.
- 990 players who each pasted 40 hints. That took 6 seconds, and another's `look` took under one.
- A player who stops reading, who was dropped after a minute and held nobody up, and clients that
  close their sending side with lines still to be played.
- All hundred maps, for level paving that would count as stairs. There's none.

### For the owner to decide
README.md allows this, but it could hurt a player.
1. **A passing stranger can cost a crew its record.** With an empty book, ann lines order 1 up at the
   tram, with no hint. eve joins her crew, and types `hint` and `leave`. ann's delivery is entered
   under her name alone, "with the foreman's help", and order 1 still "has no best yet".
