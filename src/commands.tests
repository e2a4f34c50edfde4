expect parse("push") == :act(:call(Call { effort: :push(none) }))
expect parse("pull 3") == :act(:call(Call { effort: :pull(none), beats: 3 }))
expect parse("  PUSH  NorthEast 20 ") == :act(:call(Call { effort: :push(:ne), beats: 20 }))
expect parse(each("hold 2", "hold front-right", "hold front right")) == :act(:hold(:front_right))
expect parse("porter 3 brace") == :act(:direct(:back_left, Call { effort: :brace }))
expect parse("nudge") == :act(:nudge) and help.contains("\n  nudge ")
expect parse("back") == :act(:back) and help.contains("\n  back ")
expect parse("hint") == :hint and help.contains("\n  hint ")
expect parse("order 4") == :act(:start(:mayor, says_anyway: false))
expect parse(each("order 4 anyway", " ORDER  4 Anyway ")) == :act(:start(:mayor, says_anyway: true))
expect help.contains("\n  order 2 anyway ")
expect parse("records") == :records(none) and parse("records 4") == :records(:mayor)
expect parse("join Blue") == :join("blue")
expect parse("Say To me, Björn!") == :say("To me, Björn!")

expect parse(
  each("push e 0", "push e 21", "push e -1", "push up", "push e 2 3", "push 2 e")
) fails Refusal { .. }

expect parse(each("", "dance", "hold", "hold 7", "order 0", "join a!", "say")) fails Refusal { .. }

expect parse(
  each("order anyway", "order anyway 4", "order 4 any", "order 4 anyway 5", "orders 4 anyway")
) fails Refusal { .. }

expect parse(each("say a\rbo leaves", "say \u{1b}[2J")) fails Refusal { .. }

test "any line is understood or refused" (line: Text) {
  _ = parse(line) catch _ { return }
}
