// Several players in a crew: who hears what, how they leave, and what they do at the same time.
import tasks
import server/scenarios { close, wait }
import ../main { both, enter, enter_pair, receive, send, with_server }
import ../names { Name }
import ../town { play, refusal_of, town_of }
import ./helpers { carrier_rows }

with scenarios

// ## Who hears what

test "two players carry a piano through a gate, and another crew hears nothing of it" {
  with_server(() => {
    enter("cy", "rivals")
    enter_pair()
    expect send("ann", "pull 8").contains("ann pulls east for 8 beats. Waiting for bo.")
    expect send("bo", "push 8").contains("The piano slides 8 squares east.")
    expect receive("ann").contains("The piano slides 8 squares east.")
    _ = send("bo", "say To me!")
    expect receive("ann").contains("bo says: To me!")

    heard = send("cy", "look")
    expect heard.contains("Beat 0: on the ground") and not heard.contains("bo ")
    expect send("cy", "crews").contains("movers: ann, bo, on Cobblers' Lane")
  })
}

test "a mistake is explained to the player who made it, and to nobody else" {
  with_server(() => {
    expect send("cy", "cy\npush").ends_with("Join a crew first, as in `join movers`.\n")
    enter_pair()
    expect send("ann", "dance") == "That isn't a command. Type `help` to list them.\n"
    expect send("ann", "hold 3") == "bo has that grip.\n"
    expect receive("bo") == ""
  })
}

test "joining one's own crew, or naming a carrier who isn't there, is refused" {
  var state = town_of(["ann"])
  _ = play(edit state, "ann", "join movers, hold 1")
  expect refusal_of(edit state, "ann", "join movers") == "You're already in that crew."
  expect refusal_of(edit state, "ann", "dismiss 2") == "Nobody has that grip."
  for line in ["porter 2 brace", "porter 1 brace"] {
    expect refusal_of(edit state, "ann", line) == "There's no porter at that grip."
  }

  view = play(edit state, "ann", "l")
  expect view == play(edit state, "ann", "look") and view.contains("Beat 0: on the ground")
  expect carrier_rows(view) == ["1 front-left ann breath 100%"]
}

test "the first twenty crews are listed by name, and the rest are counted" {
  numbers = List.filled_by(22, at => (at + 1).zero_pad(2))
  var state = town_of(numbers.map(number => "p{number}"))
  for number in numbers.reversed() { _ = play(edit state, Name("p{number}"), "join c{number}") }
  rows = numbers[..20].map(number => "  c{number}: p{number}, on Cobblers' Lane\n")
  expect play(edit state, "p01", "crews") == "The crews at work are:\n{rows.join("")}  and 2 more\n"
}

// ## Leaving

fn piano_rows(view: Str) -> Text { view.lines().filter(line => line.contains("[]")).join("\n") }

test "when a connection drops the piano is set down, and it's still there after everyone has gone" {
  with_server(() => {
    enter_pair()
    _ = send("ann", "pull 2")
    drawn = piano_rows(send("bo", "push 2"))
    close("ann")
    expect receive("bo").contains("ann leaves the crew.\nThe piano is set down safely where it is")
    close("bo")
    wait(1s)

    enter("cy")
    seen = send("cy", "look")
    expect seen.contains("Beat 2: on the ground")
    expect piano_rows(seen) == drawn.replace("AN", " 1").replace("BO", " 3")
  })
}

type Exit = lets_go | leaves | joins_another | quits | drops | idles | stops_reading | is_dismissed

// Bo goes, and Ann stays.
fn bo_exits(exit: Exit) {
  match exit {
    :lets_go => _ = send("bo", "let go")
    :leaves => _ = send("bo", "leave")
    :joins_another => _ = send("bo", "join rivals")
    :quits => _ = send("bo", "quit")
    :drops => close("bo")
    :idles => {
      wait(20m)
      _ = send("ann", "tram")
      wait(11m)
    }
    :stops_reading => {
      for _ in 0..400 { _ = send("ann", "say {"x".repeat(390)}") }
      wait(3m)
    }
    :is_dismissed => {
      _ = send("ann", "push e")
      wait(31s)
      expect send("ann", "dismiss 3").contains("ann waves bo off the piano.")
    }
  }

  wait(1s)
}

test "however a carrier goes, the piano stays where it is, and up only if the others can hold it" {
  set_time_limit(120s)
  exit = each(Exit.all)
  has_porter = each(false, true)
  with_server(() => {
    enter_pair()
    if has_porter { _ = send("ann", "hire 4") }
    if exit is :is_dismissed { _ = both("pull 1", "push 1") } else { _ = both("pull 2", "push 2") }
    bo_exits(exit)

    _ = receive("ann")
    view = send("ann", "look")
    expect view.contains(if has_porter { "Beat 2: carried" } else { "Beat 2: on the ground" })
    expect view.contains("## . . . 3[][][][]AN") and not view.contains(" bo ")
  })
}

// ## Races

test "of the players who reach for one grip at once, one gets it" {
  with_server(() => {
    for index in 0..3 { enter("p{index}") }
    replies = simulate(only: [], () => tasks.map_index(3, index => send("p{index}", "hold 1")))
    expect replies.count(reply => reply.contains("has that grip.")) == 2
  })
}

test "calls that arrive together move the piano once" {
  with_server(() => {
    enter_pair()
    _ = simulate(only: [], () => tasks.map(["ann", "bo"], name => send(name, "push e")))
    expect send("ann", "look").contains("Beat 1: carried")
  })
}

test "a call that races with a dropped connection never leaves one player holding it up" {
  with_server(() => {
    enter_pair()
    _ = send("ann", "push e")
    simulate(only: [], () => {
      _ = tasks.all(() => send("bo", "push e"), () => close("ann"))
      wait(1s)
    })

    expect send("bo", "look").lines().last_items(2)[0].contains(": on the ground")
  })
}
