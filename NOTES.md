# Notes

## Rules that must always hold
1. The piano never overlaps a wall or a person, even partway through a turn.
2. A carrier is only stopped by a square that their path really enters, however briefly. They can
   pass right by its corner.
3. While we carry it, our shares add up to exactly its weight. Each is within 1 kg of the exact
   share, whoever took hold first, and a step is too heavy only if an exact share would be over
   120 kg.
4. On stairs, whoever is lower bears more and tires sooner.
5. If someone leaves and the rest of us can't hold it, it's set down exactly where it is.
6. The tram keeps its timetable whatever we do, and a piano only boards while it's in.
7. A delivery that we're told is in the book stays there, and is there once.
8. Nobody who goes quiet, or drops out, leaves the rest of the crew waiting for good. Any of us can
   get past silent carriers in 30 seconds, whether or not a grip is free.
9. From wherever we've carried any of the hundred pianos, doing as the foreman says delivers it. A
   delivery that had a hint never ranks, even after a restart. Waiting for a hint never gets a
   player disconnected who is reading their news.
10. An order is the same street, piano and neighbors for every crew, and after every restart.
11. `back` never lowers our beats or gives anyone breath, and one that's refused changes nothing.
12. Once a beat has passed, no command swaps our undelivered piano for another unless it says
    `anyway`, and a refused `order` changes nothing. The one exception is a piano that we've all
    left: at 2,000 crews, founding another pushes out the longest deserted.

## Other rules
These add to SPEC.md, README.md and the rules above.

### Moving
- **Calls.** A push and a pull in the same direction do the same thing, and it doesn't matter who
  calls first. Porters never move the piano by themselves.
- **Pushes that disagree** slide it diagonally only if the weaker axis has at least half of the
  stronger one's force. Under half of one carrier's force on an axis counts for nothing.
- **Braces.** If several carriers brace in one half, the pivot is the lowest-numbered grip. Braces in
  both halves hold the piano still.
- **A run** lasts as long as its shortest push or pull, up to 20 beats, and ends at the first beat
  that doesn't move the piano. That beat counts toward the score too, unless it couldn't be lifted.
- **Being stuck.** The corner that's named is the one nearest to the obstacle, even if a side would
  touch it first. "That move has room now" goes by room alone, so the step may still be too steep.
  It's also said of a slide that turns, though "There's room to" never lists those. It's never said
  of boarding.
- **Neighbors** take one step for each beat, and turn back from anything in their way.
- **Boarding** is one heave, in a straight slide, which either gets the whole piano on or doesn't
  begin. Only crews above the last stairs hear the tram's bell.
- **`back`** needs no lifting, so it works for a crew that's too few or too tired to carry the piano.
  If it's refused because the piano or a carrier would be on a neighbor, or a carrier in a wall or on
  the track, the move can still be taken back once there's room. A run that comes full circle is a
  move, but a rest, a change of grips and calls that move nothing aren't.

### Weight and breath
- **Shares.** The top carrier's exact share is 8 parts of the weight, and each row of stairs further
  down adds one part, which is worth at least 2 kg. Shares are rounded down, and the leftover kilos
  go, one each, to carriers whose exact share wasn't whole: the lowest first, and on one step the
  lowest-numbered grip first.
- **Tiring.** Bracing tires you half as much as carrying, and pushing a little more. If someone's
  breath runs out, the piano is set down. If several are out of breath or overloaded, the one who
  took hold first is named.
- **A rest** can be called by anyone in the crew. It takes a beat, and gives back half of a full
  breath, or a sixth on the stairs.
- **Standing clear.** Players who don't have hold aren't on the map, and get a twelfth of a full
  breath back with each beat that's played.
- **Changing grips** takes no beat, and gives no breath back. A new name, or another grip's porter,
  comes with their own breath.

### Crews
- **Waiting.** A later call or `nudge` doesn't put off a wait. Any change of grips, rest, `back` or
  new order ends it, and drops the calls that were waiting.
  - Whoever missed it just follows, and can be dismissed, until they next act. A carrier who did
    call has missed nothing, so it takes another wait to get past them.
  - If no player has called when the time is up, no beat passes, nothing moves, nobody tires, and
    the porters' calls are dropped.
  - `nudge` is refused from a player who has hold, and when there's no player to wait for.
- **Another player's hold.** When `dismiss` or `order` is refused because a player has hold, it says
  how to go on without them. That refusal comes before the one that asks for `anyway`.
- **A deserted piano** waits, with its last move and any mark from a hint, for whoever joins that
  crew next. But if no beat had passed, the crew goes with its last member.
- **A delivery** is credited to everyone in the crew at that moment. "DELIVERED" comes at once, and
  "in the book" once it's saved. If the disk fails, saving is tried again every 5 seconds. The book
  holds a million deliveries, and says so when it's full.
- **The orders.** Order 1 follows order 100. Each of orders 5 to 100 has its own customer, address
  and street, with a gate, stairs and a neighbor who crosses the way. No street is a copy or a mirror
  image of another, and no picture is over 80 characters wide or 40 lines high. At least ten orders
  need five carriers somewhere.
- **A hint** changes no call, wait or missed call. Any hint marks the piano, even `rest`.
  - What the foreman advises is never stuck, too steep or too heavy to lift, and leaves nobody out
    of breath. He only asks for other grips if the present carriers can't make his next move.
  - While the grips stay as they are and a player has hold, he goes by each carrier's own breath.
    Otherwise anyone may end up anywhere, so at each grip he allows for its holder, its porter and
    every member.
  - He says to wait for the tram only when the piano is lined up and the tram is away. If the heave
    also needs a rest, he says that first.
  - The first hint on a street waits while it's charted. If that fails, the hint is refused after 30
    seconds, and marks nothing.

### Players
- **A name** is 1 to 12 letters or digits, in any case, and is free again when its player hangs up.
  A carrier is drawn as the start of their name. If that would look like a free grip or a door, it's
  `@` and their first letter or digit.
- **Connections.** The server takes 1,000. It slows a player to 10 lines a second after a burst of
  60, skips a line over 400 bytes (or hangs up, if no name has been given), and hangs up after 30
  minutes of silence or 256 KB of unread news. A player's news keeps coming whatever their
  connection is waiting for.
