# Pianos to the Summit

A cooperative moving game. Up to six players carry a piano through the gates, alleys and stairs of
a steep town, and heave it onto a tram that won't wait. It's a TCP server, and any line-by-line
client will do.

    stet build
    tmp/main --listen 127.0.0.1:7000 --data data
    nc 127.0.0.1 7000

## Playing
Give a name, join a crew and take a grip. This gets one player and a hired porter through the first
gate, and `help` lists the rest:

    ann
    join movers
    hold 1
    hire 3
    pull 12

The piano moves a beat at a time, once everyone who has hold has made a call.
- **Slide** it by pushing or pulling the same way, as in `push ne 3`.
- **Spin** it by pushing its ends sideways, in opposite ways.
- **Swing** it around someone who has called `brace`, by pushing the other end sideways.
- **Rest** before your breath runs out. On stairs the lower carriers bear more, and nobody can bear
  over 120 kg, so the heavier pianos need more hands.
- **Board** by lining it up side on to the tram's berth, and pushing north while the tram is in.
  That's for 15 seconds in every 45.

When it won't fit, you're shown where:

    STUCK: the back-left corner would hit the wall.
    There's room to: slide s sw w n; spin anticlockwise.
    ##################################^^^^^^AN######
    ##################################^^ 5[][]######
    ################################!!^^[][][]######
    ##########################DD## . .[][][] .######
    ## . . . . . . . .|| . . . . . .P3[][] 6 .######
    ## . . . . . . . . . . . .o/ . . . 4 . . .######

There are four orders, each with its own street. `records` shows the deliveries that took the fewest
beats. They're saved in the data folder, and pianos that are on their way aren't.

## How sure each rule is
**Proved**
- None of the squares that a piano rests on, or that a move of it sweeps, holds a wall or a
  neighbor. Working out those squares is only tested.
- The shares add up to the piano's weight, none is negative, and nobody bears less than someone on a
  higher step. Reading heights from the street is only tested.
- Of two carriers who do the same work, one who bears more and has no more breath doesn't end a beat
  with more. Giving each carrier their own share to tire by is only tested.
- A piano is only off the ground while it has a carrier in each half, and each has some breath and
  bears 120 kg at most.
- When a carrier lets go, the piano doesn't move, and it stays up exactly when the others can hold
  it. Someone who leaves their crew no longer has hold, and the piano doesn't move then either. That
  a dropped connection leaves its crew is only tested.
- A beat puts a piano on the track only by putting all of it aboard, and only if it's told that the
  tram is in. The timetable that tells it is only tested.

**Checked as it runs**
- A piano doesn't start in a wall.
- A saved delivery is never changed or removed.

**Only tested**
- A sweep has every square that the true rectangle crosses, for every shape, heading and move.
- Carriers stay clear of the piano, the walls and other people.
- A lower carrier bears strictly more.
- How efforts combine, and that every order can be delivered.
- A delivery that's confirmed is in the book once, after a crash, a power cut or a full disk.
- A silent player holds a crew up for 30 seconds at most, and players can act at the same time.
- The built server plays a whole delivery, and serves 1,000 players at once.

## The code
| In src/ | Has |
|-|-|
| grid, piano, streets, orders, neighbors | Shapes, places and people |
| scene, load, efforts, tram, haul | The rules for one piano, and nearly all of the claims |
| crew, town | Calls, crews and outboxes. Nothing in these waits |
| commands, reports, drawing, names | What's typed, and what's shown |
| main, talk, timekeeper, clerk, book | Connections, background tasks and the saved deliveries |
