// What players can type.
import ./crew { Action, Call, Refusal, RunLength }
import ./efforts { Effort }
import ./grid { Direction }
import ./names { Name }
import ./orders { Order }
import ./piano { Grip }

pub const help = """
  The piano moves once everyone who has hold has made a call. The first push lifts it.
    To slide it, push the same way.
    To spin it, push its ends sideways, in opposite ways.
    To swing it, one end braces and the other pushes sideways.
    On stairs, put extra hands at the low end. At the top, push it side on into the tram.
  Calls
    push e 5, pull nw   push or pull toward n ne e se s sw w nw, for up to that many beats
    push, pull          push into the piano, or pull it toward you
    brace               plant your feet, which also saves your breath
    follow              just carry, and go with the others
  Hands
    hold 1, let go      take hold at a numbered grip, or stand clear
    rest                set it down, and get some breath back
    back                take the last move back, once, and set it down there. This takes no beat
    hire 3, dismiss 3   put a porter at a grip, or send off a porter or a silent player
    porter 3 brace      give that porter a call, before your own, or else they follow
    nudge               if you don't have hold, give silent players 30 seconds to call
  The foreman
    hint                ask for the next step: each grip to hold and its call, a rest, or a wait
                        for the tram. Leave other grips free. That piano's delivery is then
                        marked "with the foreman's help", and can't rank or set a record.
  The town
    look, map, tram     see the piano, the whole street, or the timetable
    orders, orders 40   list ten of the 100 orders, with their grades (easy, tricky or fiendish)
                        and records: the ten that yours is in, or the ten that 40 is in
    order 2             start on that order, if no beat has passed with your piano
    order 2 anyway      give up your piano, at any beat, and start on that order
    crews, join CREW    list the crews, or join or found one
    records, records 2  see your order's best three and the latest, or another order's best
    say WORDS, leave, quit
  """

pub type Command =
  | help
  | crews
  | orders(Order?)
  | records(Order?)
  | tram
  | join(Name)
  | leave
  | look
  | map
  | hint
  | say(Text)
  | act(Action)

pub fn parse(line: Str) -> Command fails Refusal {
  (first, rest) = line.trim().cut(' ')
  if first.equals_no_case_ascii("say") { return :say(parse_speech(rest else "")) }

  lower = line.lower_ascii()
  words = lower.words().list()
  match words {
    ["help" | "?"] => :help
    ["crews"] => :crews
    ["orders"] => :orders(none)
    ["orders", ..] => :orders(parse_order(words[1..]))
    ["records"] => :records(none)
    ["records", ..] => :records(parse_order(words[1..]))
    ["tram"] => :tram
    ["join"] => refuse("Which crew? Try `join movers`.")
    ["join", name] => :join(names.parse_name(name) else refuse(names.name_rule))
    ["leave"] => :leave
    ["look" | "l"] => :look
    ["map"] => :map
    ["hint"] => :hint
    ["hold", ..] => :act(:hold(parse_grip(words[1..])))
    ["let", "go"] => :act(:let_go)
    ["hire", ..] => :act(:hire(parse_grip(words[1..])))
    ["dismiss", ..] => :act(:dismiss(parse_grip(words[1..])))
    ["porter", _, _, ..] => :act(:direct(parse_grip(words[1..2]), parse_call(words[2..])))
    ["porter", ..] => refuse("Give a porter's grip and their call, as in `porter 3 brace`.")
    ["nudge"] => :act(:nudge)
    ["rest"] => :act(:rest)
    ["back"] => :act(:back)
    ["order", number, "anyway"] => :act(:start(parse_order([number]), says_anyway: true))
    ["order", ..] => :act(:start(parse_order(words[1..]), says_anyway: false))
    else => :act(:call(parse_call(words)))
  }
}

fn refuse(why: Str) -> never { fail Refusal { why } }

// With a control character, speech could redraw someone's screen or pass for the server's words.
fn parse_speech(text: Str) -> Text {
  if text.is_blank() { refuse("Say what?") }
  if text.char_list().any(char => char.is_unsafe_to_print()) {
    refuse("You can only say plain text.")
  }

  text.trim()
}

fn parse_grip(words: [Str]) -> Grip {
  word = words.join("-")
  Grip.all.first_where(grip => word == "{grip.number()}" or word == grip.title)
    else refuse("The grips are {Grip.all.map(grip => "{grip.number()} {grip.title}").join(", ")}.")
}

fn parse_order(words: [Str]) -> Order {
  Order.all.first_where(order => words.join(" ") == "{order.number()}")
    else refuse("The orders are numbered 1 to {Order.all.size}. Type `orders` to list them.")
}

fn parse_call(words: [Str]) -> Call {
  match words {
    ["brace"] => Call { effort: :brace }
    ["follow" | "wait"] => Call { effort: :follow }
    ["push" | "pull", ..] => {
      direction = if words.get(1) is some(word) { parse_direction(word) } else { none }
      effort: Effort = if words[0] == "push" { :push(direction) } else { :pull(direction) }
      Call { effort, beats: parse_run(words[if direction is none { 1 } else { 2 }..]) }
    }
    else => refuse("That isn't a command. Type `help` to list them.")
  }
}

fn parse_direction(word: Str) -> Direction? {
  Direction.all.first_where(direction => word == direction.name or word == direction.title)
}

fn parse_run(words: [Str]) -> RunLength {
  if words.is_empty() { return 1 }
  if words is [word] and word.to_int() is some(count) and RunLength.of(count) is some(beats) {
    return beats
  }

  refuse(
    "Give a direction (n ne e se s sw w nw), or 1 to {crew.max_run} beats, or both, as in `push e 5`."
  )
}
