# Pianos to the Summit

This is a cooperative game about moving pianos. A crew of up to six players carries one through the
gates, alleys and stairs of a steep town, and heaves it onto a tram that won't wait. You can also
play alone. The game is a TCP server, and you play by typing lines to it.

## Starting
Build the server and start it. It keeps its book of deliveries in the folder that you give it.

    stet build
    tmp/main --listen 127.0.0.1:7000 --data data

Each player then connects from another terminal, with any line-by-line client:

    nc 127.0.0.1 7000

## Playing
The game has a few words of its own.
- An **order** is one piano, and the street that it has to go up.
- A **grip** is one of six places to hold the piano. Grips 1 and 2 are at the front, 3 and 4 are at
  the back, and 5 and 6 are at the sides. Whoever holds one is a **carrier**. Lifting takes a carrier
  in the front half (1, 2 or 5) and one in the back half (3, 4 or 6).
- A **call** is what a carrier will do next. They can `push` or `pull` in a compass direction,
  `brace` to stand firm, or `follow` the others.
- A **beat** is one step of the game. It's played once every player who has a grip has made a call.
  A delivery's score is its beats, and fewer is better.
- A **porter** is a carrier whom you hire. A porter follows, unless you give them a call before you
  make your own.

### A first delivery
Type what comes after each `>`. Most of the pictures, and some other lines, are left out here. First
give a name, found a crew, take a grip at the front, and hire a porter for the back. Then push east
for 12 beats, which takes you through the gate.

```text
What's your name?
> ann
> join movers
Order 1: the baker's upright, 180 kg, up Cobblers' Lane. Get it onto the tram at the top.
> hold 1
> hire 3
> push e 12
The piano slides 12 squares east.
```

The stairs are to the north, so the piano has to turn. If you try that too near the wall, you're
shown where it sticks.

```text
> push n
> porter 3 brace
> push n
STUCK: the back-left corner would hit the wall.
There's room to: slide e se s sw w; spin anticlockwise.
##################################^^^^^^^^######
##################################^^^^^^^^######
##################################^^^^^^^^######
################################!!^^^^^^^^######
##########################DD## . . 5 . . .######
## . . . . . . . .|| . . . .P3[][][][]AN .######
## . . . . . . . . . . . . . 4[][][][] 2 .######
## . . . . . . . . . . . . . . . 6 . . . .######
## . . . . . . . .|| . . . . . . . . . . .######
##########################DD####################
```

North is at the top. `[]` is the piano, `AN` is ann, `P3` is the porter, and the numbers are the free
grips. `##` is wall, `^^` is stairs, `||` is a gatepost, and `!!` is where it's stuck. A neighbor,
drawn as `o/`, sometimes crosses between the doors marked `DD`.

Take the last move back, and turn nearer the stairs. Then rest, and climb.

```text
> back
ann takes the last move back.
> push ne
> porter 3 brace
> push n
The piano swings 45 degrees anticlockwise around porter 3.
> porter 3 push se
> push nw
The piano spins 45 degrees anticlockwise.
> rest
> rest
> push n 8
The piano slides 8 squares north.
```

At the top, turn it side on to the track, and carry it to the edge.

```text
> rest
> push w 3
> porter 3 brace
> push w
> porter 3 brace
> push sw
> push e
> push n 4
The piano slides 4 squares north.
```

The tram is in for 15 seconds of every 45. Wait for its bell, and push once more.

```text
Ding ding! The tram is in, for 15 s.
> push n
HEAVE! The piano rolls aboard the tram.
DELIVERED: the baker's upright, in 39 beats.
Your delivery up Cobblers' Lane is in the book, and it's a new record!
```

The next order then begins. To play together, a friend types `join movers` and takes a grip, and
makes their own calls. `help` lists every command.

### Moving the piano
- To **slide** it, push or pull the same way. A number, as in `push ne 3`, keeps that up for a run of
  that many beats.
- To **spin** it, push its ends sideways, in opposite ways.
- To **swing** it, have one end brace, and push the other sideways.
- Carrying uses up your breath, so `rest` before it runs out. On stairs the lower carriers bear more.
  Nobody can bear over 120 kg, so the heavier pianos need more hands.

After a wrong move, any player who has a grip can type `back`. If there's room, the piano is set
straight down where it stood before, with everyone at the grip that they have now. A neighbor who is
between the two places doesn't stop it. A whole run is one move, and only the last can be taken back,
once. That takes no beat, and the delivery can still rank.

If a carrier goes quiet, make your call, or type `nudge` if you have no grip. After 30 seconds the
crew stops waiting for them, and you can `dismiss` them or send for another piano.

### The orders
There are a hundred orders, and `order 57` starts one. Once a beat has passed, that's refused, even
for the order that you're on. To give up your piano, type `order 57 anyway`. The other players have to
let go of it first, unless the crew has stopped waiting for them.

| Grade | Orders | Turns of 45 degrees, at least (from order 5 on) |
|-|-|-|
| easy | 1, and 5 to 30 | 2, and two carriers are enough |
| tricky | 2 to 4, and 31 to 70 | 4 |
| fiendish | 71 to 100 | 8 |

`orders 40` lists the ten that include 40, with their grades and records. `records 40` shows the
three deliveries of that order that took the fewest beats. Without a number, both go by your crew's
order, or by order 1, and `records` adds the count of all deliveries and the latest five.

### The foreman
Anyone in a crew can type `hint`, and the foreman tells them all the next step, in one of three ways:

    The foreman says: 1 brace, 3 push n.
    The foreman says: rest.
    The foreman says: wait for the tram.

The first lists every grip that's to be held, each with its call. Leave the others free. He says
`rest` for breath, or to let a neighbor by. His way up isn't always the quickest.

A hint takes no beat. That piano's delivery is marked "with the foreman's help", and is in the book,
the count and the latest, but is never among the best. The next piano starts unmarked.

## Limits
- A carrier is a point, which the piano never touches. Partway through a move, the piano can be over
  part of the square that one of its own carriers is in. A neighbor fills their square.
- There are no accounts, and anyone may join a crew that has room, or found any number of crews. The
  game is for people who trust each other. A name belongs to whoever is using it, so the book isn't
  proof of who played.
- Only deliveries are saved. A piano that's on its way is lost when the server stops.

## What is proved
`stet prove` shows that these hold for every input. The proofs cover steps that run to their end, and
take the library's tables on trust.
- **The piano** clears every wall and neighbor by 0.04 of a square, at rest and in each of the 97
  frames that a move is looked at in. The carriers are on no wall or neighbor then either, and no two
  have the same grip.
- **A move** is made if the crew can lift the piano, nothing is in the way, and nobody's exact share
  of the weight would be over 120 kg. In the street, the obstacle that's named is really in the way.
- **Shares** add up to the piano's weight, and rounding moves each by under 1 kg. On stairs, a lower
  carrier bears more, and tires sooner, given the same breath and the same work.
- **Holding.** A piano is only off the ground while it has a carrier in each half, and each carrier
  has some breath and bears 120 kg at most. When one lets go or leaves, it doesn't move, and it stays
  up exactly when the others can hold it.
- **The tram** is in for the first 15 seconds of every 45, and a piano is only delivered then. A beat
  puts a piano on the track only by putting all of it aboard.
- **`back`** works exactly when the player has a grip, there's a move to take back, and there's room.
  It sets the piano down where that move began, and changes no count of beats and nobody's breath.
- **Keeping the piano.** Once a beat has passed, a crew at work stays on its order until it delivers,
  unless an order says `anyway`. A command that's refused changes no crew, piano or player.
- **Waiting.** A player's call or nudge that has to wait gets a deadline, which is set 30 seconds
  ahead and isn't put off. Once the crew stops waiting, whoever hadn't called can be dismissed, and
  doesn't hold up a new order.
- **The book** never changes or removes a delivery, and entering one again doesn't add it twice. One
  that's marked there as helped never ranks. A crew is only told that a delivery is in the book once
  the book has said so.
- **A hint** marks the piano until it's delivered or given up, and changes nothing else about the
  crew. The foreman never says to wait for a tram that's in.

## What is checked as it runs
- A piano doesn't start in a wall, and turning it for a frame doesn't stretch it. The first proof
  above relies on both.
- The foreman tries each move on a copy of the piano before he advises it.

## What is only tested
`stet test --scripts` runs the tests, which play the example above too. Nothing below is proved.
- **Commands** are read, reach the right crew at the right time, are played for the right number of
  beats, and get the right words and pictures. The town keeps track of its crews and their players.
- **The frames** follow the true move, and are too close for anything to be touched between them. A
  carrier is only stopped by a square that they would enter, and stands clear of the piano and the
  others. The first obstacle and the nearest corner are the ones that are named.
- **Calls** combine into the right move, and cost the right breath, whoever called or took hold
  first. A rest gives the right breath back, and calls that move nothing leave nothing to take back.
- **Neighbors** keep off the walls and each other, and resting always lets them by.
- **A crew waits** for the right carriers, does stop at the deadline, and then plays its calls.
- **A piano that's lined up** does board. Its delivery gets into the book with the right beats, names
  and mark, and one that's confirmed is still there after a crash, a power cut or a full disk.
- **Each of the hundred orders** is as it always was, and doing as the foreman says delivers it from
  anywhere that it can be carried to.
- **Players** can act at the same time, and one who is reading gets all their news, in order. The
  built server serves 1,000 at once, and opens an old book. Its times are printed, but not checked.

## The code
NOTES.md has the rules that must always hold, and the finer ones that this page leaves out.

| In src/ | Has |
|-|-|
| grid, piano, streets, neighbors | Shapes, places and people |
| orders, layouts, drawn_layouts, stretches | Each order's layout, drawn whole or joined from stretches |
| scene, load, efforts, tram, haul | The rules for one piano, and most of the claims |
| moves, survey, chart, foreman | Every move, where each fits, the way up, and the next hint |
| crew, town | Calls, crews and outboxes. Nothing in these waits |
| crew_rules, proofs/piano | The terms of crew's claims, and the lemmas that piano's need |
| commands, reports, drawing, names | What's typed, and what's shown |
| main, talk, timekeeper, clerk, surveyor, book | Connections, background tasks and the saved deliveries |
| play/ | Tests that type what players would, with a file for each subject |

A module's own tests are beside it, in its .tests file.
