# Notes

## Open questions
- The spec doesn't say what happens to a piano that's half aboard when the tram is due out. Here
  boarding is one heave, which either gets the whole piano on or doesn't begin, so the tram never
  has to wait.
- The spec has no accounts, so a name belongs to whoever is using it, and anyone may join a crew
  that has room. The names in the delivery book aren't proof of who played.

## Rules that must always hold
1. The piano never overlaps a wall or a person, even partway through a turn.
2. While we carry it, our shares add up to exactly its weight.
3. On stairs, whoever is lower bears more and tires sooner.
4. If someone leaves and the rest of us can't hold it, it's set down exactly where it is.
5. The tram keeps its timetable whatever we do, and a piano only boards while it's in.
6. A delivery that we're told is in the book stays there, and is there once.
7. Nobody who goes quiet, or drops out, leaves the rest of the crew waiting for good.
