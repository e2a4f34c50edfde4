// The pianos that the town has ordered, and the street that each has to go up.
import ./grid { Cell }
import ./piano { Pose, Shape }
import ./streets { Street }

pub type Kilos = Int where 0 <= it <= 1000

pub table Order | instrument: Str | customer: Str | address: Str      | shape: Shape | weight: Kilos {
  baker         | "upright"       | "the baker"   | "Cobblers' Lane"  | :short       | 180
  doctor        | "pianola"       | "the doctor"  | "Laundry Steps"   | :short       | 240
  priest        | "upright"       | "the priest"  | "Crooked Alley"   | :short       | 180
  mayor         | "concert grand" | "the mayor"   | "Fountain Square" | :long        | 360
}

pub fn Order.number(self) -> Int { Int(self) + 1 }

pub fn Order.following(self) -> Order { Order.all[@number() % Order.all.size] }

pub fn Order.street(self) -> read Street {
  match self {
    :baker => streets.cobblers_lane
    :doctor => streets.laundry_steps
    :priest => streets.crooked_alley
    :mayor => streets.fountain_square
  }
}

pub fn Order.start(self) -> Pose {
  match self {
    :baker => Pose { center: Cell { x: 5, y: 18 }, heading: :e }
    :doctor => Pose { center: Cell { x: 6, y: 29 }, heading: :n }
    :priest => Pose { center: Cell { x: 26, y: 27 }, heading: :w }
    :mayor => Pose { center: Cell { x: 6, y: 22 }, heading: :e }
  }
}
