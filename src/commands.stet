// What players can type.
import ./crew { Action, Call, Refusal, RunLength }
import ./efforts { Effort }
import ./grid { Direction }
import ./names { Name }
import ./orders { Order }
import ./piano { Grip }

pub const help = """
  join CREW     join a crew, or found one       crews    list the crews
  hold 1-6      take hold at a numbered grip    let go   stand clear
  push e 5      push east for up to 5 beats     pull nw  the directions are n ne e se s sw w nw
  push, pull    into the piano, or toward you   follow   just carry, and go with the others
  brace         plant your feet as a pivot      rest     set it down and get your breath back
  look, map     the piano, or the whole street  tram     when the tram is due
  orders        list the pianos                 order 2  start on another, or start again
  hire 1-6      put a porter at a grip          dismiss 1-6  send off a porter or a daydreamer
  porter 3 push n   give that porter a call, before your own. Otherwise they follow.
  say WORDS     talk to your crew               records  the book of deliveries
  leave         leave your crew                 quit     hang up
  The piano moves once everyone who has hold has made a call, and the first push lifts it.
  Push the same way to slide it. Push its ends sideways, in opposite ways, to spin it.
  To swing it, one end braces and the other pushes sideways.
  On stairs, put your extra hands at the low end. At the top, push it side on into the tram.
  """

pub type Command =
  | help
  | crews
  | orders
  | records
  | tram
  | join(Name)
  | leave
  | look
  | map
  | say(Text)
  | act(Action)

pub fn parse(line: Str) -> Command fails Refusal {
  (first, rest) = line.trim().cut(' ')
  if first.equals_no_case_ascii("say") { return :say(parse_speech(rest else "")) }

  lower = line.lower_ascii()
  words = lower.words().list()
  match words {
    ["help" | "?"] => :help
    ["crews"] => :crews
    ["orders"] => :orders
    ["records"] => :records
    ["tram"] => :tram
    ["join"] => refuse("Which crew? Try `join movers`.")
    ["join", name] => :join(names.parse_name(name) else refuse(names.name_rule))
    ["leave"] => :leave
    ["look" | "l"] => :look
    ["map"] => :map
    ["hold", ..] => :act(:hold(parse_grip(words[1..])))
    ["let", "go"] => :act(:let_go)
    ["hire", ..] => :act(:hire(parse_grip(words[1..])))
    ["dismiss", ..] => :act(:dismiss(parse_grip(words[1..])))
    ["porter", _, _, ..] => :act(:direct(parse_grip(words[1..2]), parse_call(words[2..])))
    ["porter", ..] => refuse("Give a porter's grip and their call, as in `porter 3 brace`.")
    ["rest"] => :act(:rest)
    ["order", ..] => :act(:start(parse_order(words[1..])))
    else => :act(:call(parse_call(words)))
  }
}

fn refuse(why: Str) -> never { fail Refusal { why } }

// With a control character, speech could redraw someone's screen or pass for the server's words.
fn parse_speech(text: Str) -> Text {
  if text.is_blank() { refuse("Say what?") }
  if text.char_list().any(char => char.is_unsafe_to_print()) {
    refuse("You can only say plain text.")
  }

  text.trim()
}

fn parse_grip(words: [Str]) -> Grip {
  word = words.join("-")
  Grip.all.first_where(grip => word == "{grip.number()}" or word == grip.title)
    else refuse("The grips are {Grip.all.map(grip => "{grip.number()} {grip.title}").join(", ")}.")
}

fn parse_order(words: [Str]) -> Order {
  Order.all.first_where(order => words.join(" ") == "{order.number()}")
    else refuse("The orders are numbered 1 to {Order.all.size}. Type `orders` to list them.")
}

fn parse_call(words: [Str]) -> Call {
  match words {
    ["brace"] => Call { effort: :brace }
    ["follow" | "wait"] => Call { effort: :follow }
    ["push" | "pull", ..] => {
      direction = if words.get(1) is some(word) { parse_direction(word) } else { none }
      effort: Effort = if words[0] == "push" { :push(direction) } else { :pull(direction) }
      Call { effort, beats: parse_run(words[if direction is none { 1 } else { 2 }..]) }
    }
    else => refuse("That isn't a command. Type `help` to list them.")
  }
}

fn parse_direction(word: Str) -> Direction? {
  Direction.all.first_where(direction => word == direction.name or word == direction.title)
}

fn parse_run(words: [Str]) -> RunLength {
  if words.is_empty() { return 1 }
  if words is [word] and word.to_int() is some(count) and RunLength.of(count) is some(beats) {
    return beats
  }

  refuse(
    "Give a direction (n ne e se s sw w nw), or 1 to {crew.max_run} beats, or both, as in `push e 5`."
  )
}
