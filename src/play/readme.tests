// Plays the example in README.md.
import server/scenarios
import ../main { next_news, receive, send, with_server }

with scenarios

const readme: [u8] = embed "../../README.md"

// The lines of all its blocks that are marked `text`.
fn example() -> List<Text> {
  page = readme.utf8_lossy()
  blocks = page.split_text("```text\n").list()[1..].map(rest => rest.cut_text("```").0)
  blocks.flat_map(block => block.lines().map(line => copy line))
}

test "the example in README.md runs as shown, from connecting to a delivery" {
  expect example().any(line => line.starts_with("DELIVERED: "))
  with_server(() => {
    var unread = receive("ann")
    for line in example() {
      if line.strip_prefix("> ") is some(typed) {
        unread = send("ann", typed) + receive("ann")
        continue
      }

      while line.starts_with("Ding ding!") and not unread.contains("Ding ding!") {
        unread = next_news("ann")
        expect not unread.is_empty()
      }

      unread = unread.cut_text("{line}\n").1 else panic("ann wasn't told `{line}`, but {unread}")
    }
  })
}
