// How a crew gets past carriers who say nothing.
import tasks
import server/scenarios { checkpoint, wait }
import ../main { enter, enter_pair, next_news, receive, send, with_server }

with scenarios

test "a crew goes on without a player who says nothing" {
  with_server(() => {
    enter_pair()
    _ = send("ann", "pull 2")
    wait(28s)
    expect receive("ann") == ""
    wait(2s)
    news = receive("ann")
    expect news.starts_with("The crew stops waiting for bo") and news.contains("2 squares east")
  })
}

// Four players stop in Crooked Alley's first gate, which leaves no grip for Eve.
fn stop_in_the_gate() {
  carriers = ["ann", "bo", "cy", "di"]
  for name in carriers { enter(name) }
  enter("eve")
  _ = send("ann", "order 3")
  for index, name in carriers { _ = send(name, "hold {index + 1}") }
  for name in carriers { _ = send(name, "push w 5") }
  _ = receive("eve")
  for grip in 5..=6 {
    expect send("eve", "hold {grip}") == "There's no room to stand at that grip.\n"
  }
}

test "a member with no grip to take gets past four silent carriers, 30 seconds after nudging" {
  with_server(() => {
    stop_in_the_gate()
    nudged = "eve nudges the crew. Waiting for ann, bo, cy, di.\n"
    began = checkpoint().at
    expect send("eve", "nudge") == nudged
    expect receive("di").ends_with(nudged)
    wait(20s)
    expect send("eve", "nudge") == nudged
    expect send("ann", "look").ends_with("\nWaiting for ann, bo, cy, di.\n")
    expect next_news("eve").starts_with("The crew stops waiting for ann, bo, cy, di,")
    expect 30_000 <= checkpoint().at - began <= 30_500

    view = send("eve", "look")
    expect view.contains("Beat 5: carried") and view.count("breath 87%") == 4
    expect send("eve", "dismiss 1") == "eve waves ann off the piano.\n"
    expect send("eve", "order 1 anyway").starts_with("eve sends for another piano.\nOrder 1:")
  })
}

test "a call that answers a nudge is played when the nudge's 30 seconds are up" {
  with_server(() => {
    stop_in_the_gate()
    began = checkpoint().at
    _ = send("eve", "nudge")
    wait(20s)
    _ = send("ann", "push w")
    expect receive("eve") == "ann pushes west. Waiting for bo, cy, di.\n"
    news = next_news("eve")
    expect 30_000 <= checkpoint().at - began <= 30_500
    expect news.starts_with("The crew stops waiting for bo, cy, di,")
    expect news.contains("\nThe piano slides 1 square west.\n") and news.contains("Beat 6: carried")
    expect send("eve", "dismiss 2") == "eve waves bo off the piano.\n"
    expect send("eve", "dismiss 1").starts_with("ann has to let go for themselves.")
  })
}

test "nudges that race with a call make one wait, and the call is played once" {
  with_server(() => {
    enter_pair()
    for name in ["cy", "di"] { enter(name) }
    lines = [("cy", "nudge"), ("di", "nudge"), ("ann", "push e")]
    _ = simulate(only: [], () => tasks.map(lines, ((name, line)) => send(name, line)))
    wait(65s)
    news = receive("bo")
    expect news.count("nudges the crew.") == 2
    expect news.count("The crew stops waiting") == 1 and news.contains("stops waiting for bo,")
    expect send("bo", "look").contains("Beat 1: carried")
  })
}
