# Pianos to the Summit

A cooperative moving game. Up to six players carry a piano through the gates, alleys and stairs of
a steep town, and heave it onto a tram that won't wait. It's a TCP server, and any line-by-line
client will do.

    stet build
    tmp/main --listen 127.0.0.1:7000 --data data
    nc 127.0.0.1 7000

## Playing
Give a name, join a crew and take a grip. This gets one player and a hired porter through the first
gate, and `help` lists the rest:

    ann
    join movers
    hold 1
    hire 3
    pull 12

The piano moves a beat at a time, once everyone who has hold has made a call.
- **Slide** it by pushing or pulling the same way, as in `push ne 3`.
- **Spin** it by pushing its ends sideways, in opposite ways.
- **Swing** it around someone who has called `brace`, by pushing the other end sideways.
- **Rest** before your breath runs out. On stairs the lower carriers bear more, and nobody can bear
  over 120 kg, so the heavier pianos need more hands.
- **Board** by lining it up side on to the tram's berth, and pushing north while the tram is in.
  That's for 15 seconds in every 45.

After a wrong move, any player who has hold can type `back`. The piano is set down where it stood
before its last move, with everyone at the grip that they have now. A whole run is one move, and
only the last can be taken back, once. It's refused if a neighbor is in that place, or a carrier
would have no room to stand. It drops the calls that were waiting, and takes no beat, but the beats
and breath that were spent stay spent. The delivery can still rank.

If a carrier goes quiet, make your call, or type `nudge` if you don't have hold. After 30 seconds the
crew stops waiting for them, and you can `dismiss` them or send for another piano.

When it won't fit, you're shown where:

    STUCK: the back-left corner would hit the wall.
    There's room to: slide s sw w n; spin anticlockwise.
    ##################################^^^^^^AN######
    ##################################^^ 5[][]######
    ################################!!^^[][][]######
    ##########################DD## . .[][][] .######
    ## . . . . . . . .|| . . . . . .P3[][] 6 .######
    ## . . . . . . . . . . . .o/ . . . 4 . . .######

Being stuck takes a beat, in which the neighbors walk on. If that clears the way, you're also told
"They've stepped aside, so that move has room now."

## The orders
There are a hundred, each with its own street. `order 57` starts one, and a delivery begins the
next. Once a beat has passed, a plain `order 57` is refused, even for the order that you're on. To
give up your piano, type `order 57 anyway`. The other players have to let go of it first.

| Grade | Orders | Turns of 45 degrees, at least (from order 5 on) |
|-|-|-|
| easy | 1, and 5 to 30 | 2, and two carriers are enough |
| tricky | 2 to 4, and 31 to 70 | 4 |
| fiendish | 71 to 100 | 8 |

`orders 40` lists the ten that include 40, with their grades and records. `records 40` shows the
three deliveries of that order that took the fewest beats. Without a number, both go by your crew's
order, or by order 1, and `records` adds the count of all deliveries and the latest five. Deliveries
are saved in the data folder, and pianos that are on their way aren't.

## The foreman
Any member can type `hint`, and the whole crew is told the next step:

    The foreman says: 1 brace, 3 push n.
    The foreman says: rest.
    The foreman says: wait for the tram.

The first lists every grip that's to be held, each with its call. Leave the others free. He says
`rest` for breath, or to let a neighbor by. He knows a way up from anywhere, but not always the
quickest.

A hint takes no beat. That piano's delivery is marked "with the foreman's help", and is in the book,
the count and the latest, but is never among the best. The next piano starts unmarked.

## Limits
- A carrier is a point, which the case never touches. Partway through a move, the piano can be over
  part of the square that one of its own carriers is in. A neighbor fills their square.
- `back` puts the piano straight into its old place, and doesn't carry it there. So a neighbor who
  has since stepped between the two places doesn't stop it.
- There are no accounts, and anyone may join a crew that has room. The game is for people who trust
  each other. A name belongs to whoever is using it, so the book isn't proof of who played.
- A deserted piano may be pushed out once there are 2,000 crews, and there's no limit on how many
  crews one player may found.

## How sure each rule is
The proofs cover steps that run to their end, and take the library's tables on trust. What joins the
rules together is only tested: reading what's typed, handing it to the right crew with the right
time, playing a crew's calls for the right number of beats, and putting the outcome into words and
pictures.

**Proved, and where each proof stops**
- **The piano** is never over a wall or a neighbor, at rest or in any of the 97 snapshots that are
  taken of a move. It clears them by at least 0.04 of a square. It's only tested that the snapshots
  follow the move, and are so close that nothing can be touched between two of them.
- **The carriers** are never on a wall or a neighbor, at rest or in any snapshot, though they may
  pass right by the corner of one. No neighbor steps onto a carrier. Each has one grip, and no two
  share it. It's only tested that they cut no corner, that they're only stopped by a square that
  they would enter, and that the grips stand clear of the piano and of each other.
- **Shares** add up to the piano's weight, and none is negative. Whoever stands on a lower step bears
  at least 2 kg more, and each row of stairs is one step.
- **Rounding** moves a share by under 1 kg. Leftover kilos go to the lowest carriers first, and on
  one step to the lowest-numbered grip first. A step is only too steep if someone's exact share
  would be over 120 kg.
- **Tiring.** In a beat of carrying, each carrier tires by their own share. Of two who do the same
  work, the lower one ends with less breath or none, unless they began with more. How much breath a
  share costs is only tested.
- **Breath.** Taking hold gives none back. Whoever stands clear gets a twelfth of a full breath back
  with each beat that's played, up to a full one. What a rest gives back is only tested.
- **Holding.** A piano is only off the ground while it has a carrier in each half, and each has some
  breath and bears 120 kg at most.
- **Leaving.** When a carrier lets go, is dismissed, leaves, joins another crew or hangs up, they no
  longer have hold, the piano doesn't move, and it stays up exactly when the others can hold it. A
  crew and its piano only go with them if they were the last, and no beat had passed. It's only
  tested that the town's note of a player's crew agrees with the crews' own lists.
- **Being stuck.** A crew that can lift the piano makes the move that its efforts come to, unless
  something is in the way or the step is too steep. The obstacle that's named is really in the way,
  of the piano or else of a carrier. It's only tested that it's the first that the piano would
  reach, that the right corner is named, and that the right obstacle is named when boarding.
- **Taking a move back** never changes the count of beats, or anyone's breath. It works exactly when
  the player has hold, there's a move to take back, and neither the piano nor a carrier would be on
  a wall, a neighbor or the track. The piano is then on the ground where that move began, with the
  grips and neighbors unchanged. No call or wait is left, and a second `back` is refused. A run that
  leaves the piano somewhere else counts as a move, and a rest or a change of grips doesn't. It's
  only tested that a full circle counts, and that calls which move nothing don't.
- **Keeping the piano.** Once a beat has passed, a crew stays on its order and loses no beats until
  it delivers, unless an order says `anyway`. Such an order works exactly when no other player who
  is paying attention has hold, and either kind works before the first beat. It's only tested that
  the town keeps each crew as players come and go, and which refusal is given.
- **A refusal** changes no crew, piano or player.
- **The tram** is in for the first 15 seconds of every 45, and a piano is only delivered then. A beat
  puts a piano on the track only by putting all of it aboard. It's only tested that a delivery takes
  a piano that's aboard, and has the right beats and names.
- **Waiting.** A player's call is never left waiting without a deadline. While another carrier is
  being waited for, any member can set one, by a call if they have hold and otherwise by a nudge.
  It's set 30 seconds ahead, and later calls and nudges don't put it off. A rest drops the calls.
  It's only tested that the crew waits for the right carriers, and that calls do get played.
- **Silence.** When the crew stops waiting, no call is left. Each carrier who hadn't called can then
  be dismissed, and doesn't stand in the way of a new order. If no player had called, the piano, the
  beat and everyone's breath stay as they were. It's only tested that the crew does stop waiting at
  the deadline, and that those who did call can't be dismissed.
- **The book** never changes or removes a delivery, and entering one again doesn't add it twice. A
  crew is only told that one is in the book once the book has said so.
- **A hint** marks the piano, and changes nothing else about its crew. The mark stays, whoever joins
  or leaves, until the crew starts another order or delivers this one. A delivery that's marked in
  the book is never among an order's best, and never a new record. It's only tested that the mark
  gets into the book, and is there after a restart.
- **The foreman** never says to wait for the tram while it's in. The rest of his advice isn't
  proved.

**Checked as it runs**
- A piano doesn't start in a wall.
- Turning the piano for a snapshot doesn't stretch it. The first proof above relies on that.
- The foreman tries each move on a copy of the piano before he advises it, so it isn't stuck, too
  steep or too heavy, and leaves everyone some breath.

**Tested for each of the hundred orders**
- From every place that its piano can be carried to, and with any grips, the foreman's steps lead
  onto the tram, and change the grips only if those can't make the move. That goes by a survey of
  the street, which is compared with real beats at 200 places on each.
- A piano and its carriers can't shut a neighbor in, and no two neighbors can block one move, so
  resting always clears the way.
- A lone player who does as he says delivers it. That's also tried from random places, after random
  play.
- It hasn't changed, and its street is no other's copy or mirror image. From order 5 on, it fits the
  screen, has a gate, stairs and a neighbor across the way, and takes its grade's turns.

**Tested for every shape, heading and move**
- A sweep has every square that the true rectangle crosses, and none that it misses by over a fifth
  of a square. A walk has every square that its carrier enters, and no other.
- Squares are listed in the order that they're reached, each with the corner that's nearest to it.
- At rest, each grip has a square of its own, off the piano. Partway through a move, a carrier's
  spot stays half a square from the case, though the two may be over the same square.

**Only tested**
- Neighbors keep off the walls and each other, and carriers keep off the track until they board.
- How efforts combine, and that the move is the same whoever calls first. The way that it slides is
  compared with the true forces, for every set of up to six pushes.
- Shares are the same whoever took hold first, for every crew in every stance on every street.
- A stuck crew is told that its move has room now exactly if the same calls would get by.
- A piano that's lined up does board, and every order can be delivered.
- No name makes a carrier look like anything else on the map, though two carriers may look alike.
- A delivery that's confirmed is in the book once, after a crash, a power cut or a full disk.
- Players can act at the same time, and each is slowed to 10 lines a second.
- A player who is reading gets all their news, in order, while they wait for a hint, are slowed down
  or are partway through a line. One who stops reading is dropped.
- A delivery still ranks after a move was taken back.
- The built server plays a whole delivery, serves 1,000 players at once, takes all their moves back,
  gives them all a hint, keeps up with a crew's news during its first hint, and opens a book that
  was saved when there were four orders. The time that those take is printed, and not checked.

## The code
| In src/ | Has |
|-|-|
| grid, piano, streets, orders, neighbors | Shapes, places and people |
| stretches, layouts | The pieces of the streets from order 5 on, and how a recipe joins them |
| scene, load, efforts, tram, haul | The rules for one piano, and most of the claims |
| moves, survey, chart, foreman | Every move, where each fits, the way up, and the next hint |
| crew, town | Calls, crews and outboxes. Nothing in these waits |
| proofs/piano | The lemmas about rounding that piano's claims need |
| commands, reports, drawing, names | What's typed, and what's shown |
| main, talk, timekeeper, clerk, surveyor, book | Connections, background tasks and the saved deliveries |
