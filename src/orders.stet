// The pianos that the town has ordered, and the street that each has to go up.
import ./grid { Cell }
import ./layouts { Layout }
import ./neighbors { Errand }
import ./piano { Pose, Shape }
import ./streets { Street }

pub type Kilos = Int where 0 <= it <= 1000

pub table Order | instrument: Str | customer: Str   | address: Str      | shape: Shape | weight: Kilos {
  baker         | "upright"       | "the baker"     | "Cobblers' Lane"  | :short       | 180
  doctor        | "pianola"       | "the doctor"    | "Laundry Steps"   | :short       | 240
  priest        | "upright"       | "the priest"    | "Crooked Alley"   | :short       | 180
  mayor         | "concert grand" | "the mayor"     | "Fountain Square" | :long        | 360
  tailor        | "spinet"        | "the tailor"    | "Thimble Steps"   | :short       | 180
  grocer        | "cottage piano" | "the grocer"    | "Apple Wynd"      | :short       | 180
  butcher       | "upright"       | "the butcher"   | "Mutton Lane"     | :short       | 210
  florist       | "fortepiano"    | "the florist"   | "Violet Hill"     | :long        | 200
  cooper        | "spinet"        | "the cooper"    | "Barrel Alley"    | :short       | 190
  barber        | "upright"       | "the barber"    | "Razor Row"       | :short       | 220
  potter        | "spinet"        | "the potter"    | "Kiln Fork"       | :short       | 190
  weaver        | "upright"       | "the weaver"    | "Shuttle Steps"   | :short       | 220
  miller        | "fortepiano"    | "the miller"    | "Mill Rise"       | :long        | 200
  glazier       | "cottage piano" | "the glazier"   | "Lantern Bend"    | :short       | 200
  saddler       | "upright"       | "the saddler"   | "Stirrup Turn"    | :short       | 210
  chemist       | "fortepiano"    | "the chemist"   | "Camphor Stairs"  | :long        | 180
  printer       | "spinet"        | "the printer"   | "Inkwell Alley"   | :short       | 180
  brewer        | "fortepiano"    | "the brewer"    | "Malt Walk"       | :long        | 200
  dentist       | "square piano"  | "the dentist"   | "Pearl Steps"     | :long        | 210
  hatter        | "upright"       | "the hatter"    | "Beaver Rise"     | :short       | 220
  draper        | "fortepiano"    | "the draper"    | "Linen Lane"      | :long        | 180
  tanner        | "cottage piano" | "the tanner"    | "Oak Bark Twist"  | :short       | 190
  joiner        | "square piano"  | "the joiner"    | "Dovetail Stairs" | :long        | 210
  vintner       | "cottage piano" | "the vintner"   | "Cork Wynd"       | :short       | 190
  jeweler       | "spinet"        | "the jeweler"   | "Garnet Walk"     | :short       | 180
  teacher       | "square piano"  | "the teacher"   | "Slate Steps"     | :long        | 210
  notary        | "fortepiano"    | "the notary"    | "Quill Rise"      | :long        | 190
  farrier       | "cottage piano" | "the farrier"   | "Horseshoe Lane"  | :short       | 200
  chandler      | "fortepiano"    | "the chandler"  | "Candle Hill"     | :long        | 190
  beekeeper     | "cottage piano" | "the beekeeper" | "Honey Wynd"      | :short       | 200
}

pub fn Order.number(self) -> Int { Int(self) + 1 }

pub fn Order.following(self) -> Order { Order.all[@number() % Order.all.size] }

pub type Grade = easy | tricky | fiendish

table grade_of(number: Int) -> Grade {
  1 or 5..=30      => :easy
  2..=4 or 31..=70 => :tricky
  else             => :fiendish
}

pub fn Order.grade(self) -> Grade { grade_of(@number()) }

pub fn Order.street(self) -> read Street {
  match self {
    :baker => streets.cobblers_lane
    :doctor => streets.laundry_steps
    :priest => streets.crooked_alley
    :mayor => streets.fountain_square
    else => @layout().street
  }
}

pub fn Order.start(self) -> Pose {
  match self {
    :baker => Pose { center: Cell { x: 5, y: 18 }, heading: :e }
    :doctor => Pose { center: Cell { x: 6, y: 29 }, heading: :n }
    :priest => Pose { center: Cell { x: 26, y: 27 }, heading: :w }
    :mayor => Pose { center: Cell { x: 6, y: 22 }, heading: :e }
    else => @layout().start
  }
}

pub fn Order.errands(self) -> List<Errand> {
  match self {
    :baker => [Errand { name: "the postman", door: Cell { x: 13, y: 15 }, toward: :s, length: 5 }]
    :doctor => [
      Errand { name: "the washerwoman", door: Cell { x: 12, y: 14 }, toward: :s, length: 4 },
      Errand { name: "the lamplighter", door: Cell { x: 14, y: 9 }, toward: :n, length: 5 },
    ]
    :priest => [Errand { name: "the sexton", door: Cell { x: 18, y: 24 }, toward: :s, length: 4 }]
    :mayor => [
      Errand { name: "the flower seller", door: Cell { x: 15, y: 16 }, toward: :s, length: 11 },
      Errand { name: "the alderman", door: Cell { x: 20, y: 9 }, toward: :n, length: 5 },
    ]
    else => @layout().errands
  }
}

// ## Streets that are laid out from recipes

const drawn_by_hand = 4

const laid_out: List<Layout> =
  Order.all[drawn_by_hand..].map(order => Layout(recipe(order), order.number()))

fn Order.layout(self) -> read Layout { laid_out[Int(self) - drawn_by_hand] }

table recipe(order: Order) -> Str {
  :baker or :doctor or :priest or :mayor => panic("this street is drawn by hand")
  :tailor                                => "cellar slanting_stairs~ parapet"
  :grocer                                => "cellar~ 5x4 slant 5x2 ramp"
  :butcher                               => "side_court 4x2 promenade~"
  :florist                               => "timber_yard 3x2~ belvedere"
  :cooper                                => "slipway~ 3x2 halt"
  :barber                                => "side_court~ slanting_stairs~ turnstile~"
  :potter                                => "quay 5x4 forked_square~ 3x2~ ramp~"
  :weaver                                => "coach_yard slanting_stairs parapet"
  :miller                                => "quay~ 5x3~ turnstile~"
  :glazier                               => "cellar 4x2 shelf 5x4 turnstile~"
  :saddler                               => "timber_yard 3x2 toll_gate~ slanting_stairs~ belvedere"
  :chemist                               => "cellar 3x7 halt~"
  :printer                               => "side_court 4x2 zigzag~ 5x2 parapet"
  :brewer                                => "quay 5x2~ belvedere~"
  :dentist                               => "coach_yard~ 5x2 landing~ 4x2 halt~"
  :hatter                                => "cellar slanting_stairs~ promenade~"
  :draper                                => "timber_yard 4x2 jog 4x2 promenade"
  :tanner                                => "gatehouse 3x3~ chicane~ 4x3 terrace"
  :joiner                                => "timber_yard~ 5x2 terrace"
  :vintner                               => "slipway~ 3x2~ slant 4x3 promenade~"
  :jeweler                               => "dogleg~ 3x7 parapet"
  :teacher                               => "coach_yard 4x2 ramp"
  :notary                                => "gatehouse~ 4x3 terrace~"
  :farrier                               => "dogleg~ 3x3~ belvedere"
  :chandler                              => "timber_yard 4x4 ramp~"
  :beekeeper                             => "slipway 5x3~ switchback 3x3~ belvedere"
}
