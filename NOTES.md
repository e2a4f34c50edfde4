# Notes

## Open questions
- Does rule 14 cover a piano that everyone has left? It's built so that a `join` which founds a crew
  can still push out the longest deserted one, once there are 2,000, or crews would have no limit.

## Rules that must always hold
1. The piano never overlaps a wall or a person, even partway through a turn.
2. While we carry it, our shares add up to exactly its weight. Each is within 1 kg of the exact
   share, and who took hold first makes no difference.
3. On stairs, whoever is lower bears more and tires sooner.
4. If someone leaves and the rest of us can't hold it, it's set down exactly where it is.
5. The tram keeps its timetable whatever we do, and a piano only boards while it's in.
6. A delivery that we're told is in the book stays there, and is there once.
7. Nobody who goes quiet, or drops out, leaves the rest of the crew waiting for good. Any of us can
   get past silent carriers in 30 seconds, whether or not a grip is free.
8. A step is too heavy only if someone's exact share would be over 120 kg.
9. From wherever we've carried any of the hundred pianos, doing as the foreman says delivers it.
10. An order is the same street, piano and neighbors for every crew, and after every restart.
11. A delivery that had a hint never ranks, even after a restart.
12. Taking a move back never lowers our beats, and never gives anyone breath.
13. A `back` that's refused changes nothing.
14. Once a beat has passed, no command swaps our undelivered piano for another unless it says
    `anyway`, and a refused `order` changes nothing.
15. A carrier is only stopped by a square that their path really enters.
16. Waiting for a hint never gets a player disconnected who is reading their news.

## Other rules
- A name is 1 to 12 letters or digits, in any case, and is free again when its player hangs up.
- A carrier is drawn as the start of their name. If that would look like a free grip or a door, it's
  `@` and their first letter or digit.
- A run lasts as long as its shortest push or pull, up to 20 beats, and ends at the first beat that
  doesn't move the piano. That beat counts toward the score too, unless it couldn't be lifted.
- Any change of grips, any rest, any `back` and any new order ends a wait, and drops the calls that
  were waiting.
- `back` is refused if the piano or a carrier would be on a neighbor, or a carrier would be in a wall
  or on the track. Rule 1 comes first. The move can still be taken back once there's room.
- `back` needs no lifting, so it works for a crew that's too few or too tired to carry the piano.
- A run that comes full circle is still a move. The last move stays with a deserted piano.
- A call or a `nudge` waits 30 seconds for the carriers, and a later one doesn't put that off.
  Whoever missed it just follows, and can be dismissed, until they next act. A carrier who did call
  has missed nothing, so it takes another wait to get past them.
- If no player has called when a nudge's time is up, no beat passes, nothing moves, nobody tires,
  and the porters' calls are dropped.
- `nudge` is refused from a player who has hold, and when there's no player to wait for.
- When `dismiss` or `order` is refused because a player has hold, it says how to go on without them.
- If several carriers brace in one half, the pivot is the lowest-numbered grip. Braces in both halves
  hold the piano still.
- A push and a pull in the same direction do the same thing, and it doesn't matter who calls first.
- Pushes that disagree slide it diagonally only if the weaker axis has at least half of the stronger
  one's force. Under half of one carrier's force on an axis counts for nothing.
- Porters never move the piano by themselves. It takes a call from a player who has hold.
- The corner that's named is the one nearest to the obstacle, even if a side would touch it first.
- "That move has room now" goes by room alone, so the step may still be too steep. It's also said of
  a slide that turns, though "There's room to" never lists those. It's never said of boarding.
- A carrier is stopped by any square that their path crosses, however briefly, but can pass right by
  its corner.
- The top carrier's exact share is 8 parts of the weight, and each step down adds one part. Shares
  are rounded down, and the leftover kilos go, one each, to carriers whose exact share wasn't whole:
  the lowest first, and on one step the lowest-numbered grip first. A step down is worth at
  least 2 kg.
- A step that would put over 120 kg on someone, once it's rounded, isn't taken. If someone's breath
  runs out, the piano is set down. If several can't go on, it names the one who took hold first.
- Changing grips, or bringing in fresh hands, takes no beat. A new name, or another grip's porter,
  comes with their own breath.
- Anyone in the crew can call a rest. It takes a beat, and gives back half of a full breath, or a
  sixth on the stairs. Bracing tires you half as much as carrying, and pushing a little more.
- Players who don't have hold stand clear. They aren't on the map, and get a twelfth of a full
  breath back with each beat that's played. Taking hold gives none back.
- Neighbors take one step for each beat, and turn back from anything in their way.
- Boarding is one heave, which either gets the whole piano on or doesn't begin, so the tram never
  has to wait.
- Only a straight slide can board the tram, and only crews above the last stairs hear its bell.
- A delivery is credited to everyone in the crew at that moment, and the next order then begins.
  Order 1 follows order 100.
- Each of orders 5 to 100 has its own customer, address and street, with a gate, stairs and a
  neighbor who crosses the way. No street is a copy or a mirror image of another, and no picture is
  over 80 characters wide or 40 lines high. At least ten orders need five carriers somewhere.
- What the foreman advises is never stuck, too steep or too heavy to lift, and leaves nobody out of
  breath. He only asks for other grips if the present carriers can't make his next move.
- While the grips stay as they are and a player has hold, he goes by each carrier's own breath.
  Otherwise anyone may end up anywhere, so at each grip he allows for its holder, its porter and
  every member.
- He says to wait for the tram only when the piano is lined up and the tram is away. If the heave
  also needs a rest, he says that first.
- A hint takes no beat, and changes no call, wait or missed call. Any hint marks the piano, even
  `rest`. The mark stays with a deserted piano. If the last member leaves before the first beat, the
  crew goes with its piano, so whoever joins next has a new one, unmarked.
- The first hint on a street waits while it's charted. If that fails, the hint is refused after 30
  seconds, and marks nothing.
- A player's news keeps coming while their hint waits, while they're being slowed down, and while a
  long line of theirs is being skipped.
- Once a beat has passed, both forms of `order` are refused while another attentive player has hold.
  That refusal comes before the one that asks for `anyway`.
- A deserted piano waits for whoever joins that crew next, until the server restarts, or 2,000 crews
  exist and its own has been deserted longest.
- "DELIVERED" comes at once, and "in the book" once it's saved. If the disk fails, saving is tried
  again every 5 seconds. The book holds a million deliveries, and says so when it's full.
- The server takes 1,000 connections. It slows a player to 10 lines a second after a burst of 60,
  skips a line over 400 bytes (or hangs up, if no name has been given), and hangs up after 30 minutes
  of silence or 256 KB of unread news.
