# Reviews

## 2027-01-07, at 4cac462
**No bug found.**

Tried, on the built server:
- 400 lone players blundered through all hundred orders, mixing random calls, changes of grips,
  `back` and hints. In about 127,000 steps nothing panicked, the shares added up and stayed within
  120 kg, `back` changed no beat or breath, and none of 31,000 advised moves was refused or stuck. A
  hundred of them then followed the foreman from where they'd got to, and each delivered.
- Hints that race with new orders, a nudge and a second call during a wait, hanging up during a wait,
  over 2,000 crews, and 30 real minutes of silence, with and without news arriving.
- Odd text: control characters, bad UTF-8, emoji, CRLF, lines of 400, 401 and 200,000 bytes, and
  numbers out of range.
- The book: ties, a delivery with a hint, a kill and restart, a linked folder, a second server, files
  that were cut short, altered or missing, a folder replaced while in use, and failing writes. A
  damaged book stopped the server from starting, and nothing was confirmed that wasn't saved.

Not tried: a full book of a million deliveries.

### For the owner to decide
README.md or NOTES.md allows each of these, but each could hurt a player.
1. **One missing letter loses a piano.** A lone player at beat 12 who types `order 40` for
   `orders 40` starts again at once, with no question, and `back` can't undo it. Any member can do
   the same to a crew while no other player has hold.
2. **A stranger can take a crew's record.** ann lines order 1 up at the tram and hangs up. eve joins
   that crew, types `hold 1` and `push n`, and gets "a new record" of 26 beats under her own name,
   without ann's. A stranger can also join a working crew, dismiss its porters, and add to its beats
   with `rest`.
3. **The foreman's route can rank.** Take his hints in one crew, and type the same calls in another.
   That delivery is unmarked, and set the record for order 1.
4. **`back` passes through a neighbor.** On order 1, type `hold 1`, `hire 3`, `pull 13`, `rest`,
   `rest`, `back`. The piano jumps over the postman, who is in the lane. This is the open question in
   NOTES.md.
5. **Crewmates can get a player cut off who is reading everything.** If two of them each paste 60
   `order` lines while that player waits for a street's first hint, the player gets "You fell too
   far behind." and is disconnected. It didn't happen with one such crewmate, or without the hint.
