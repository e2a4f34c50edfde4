// The pianos that the town has ordered, and the street that each has to go up.
import ./grid { Cell }
import ./neighbors { Errand }
import ./piano { Pose, Shape }
import ./streets { Street }

pub type Kilos = Int where 0 <= it <= 1000

pub table Order | instrument: Str | customer: Str | address: Str      | shape: Shape | weight: Kilos {
  baker         | "upright"       | "the baker"   | "Cobblers' Lane"  | :short       | 180
  doctor        | "pianola"       | "the doctor"  | "Laundry Steps"   | :short       | 240
  priest        | "upright"       | "the priest"  | "Crooked Alley"   | :short       | 180
  mayor         | "concert grand" | "the mayor"   | "Fountain Square" | :long        | 360
}

pub fn Order.number(self) -> Int { Int(self) + 1 }

pub fn Order.following(self) -> Order { Order.all[@number() % Order.all.size] }

pub fn Order.street(self) -> read Street {
  match self {
    :baker => streets.cobblers_lane
    :doctor => streets.laundry_steps
    :priest => streets.crooked_alley
    :mayor => streets.fountain_square
  }
}

pub fn Order.start(self) -> Pose {
  match self {
    :baker => Pose { center: Cell { x: 5, y: 18 }, heading: :e }
    :doctor => Pose { center: Cell { x: 6, y: 29 }, heading: :n }
    :priest => Pose { center: Cell { x: 26, y: 27 }, heading: :w }
    :mayor => Pose { center: Cell { x: 6, y: 22 }, heading: :e }
  }
}

pub fn Order.errands(self) -> List<Errand> {
  match self {
    :baker => [Errand { name: "the postman", door: Cell { x: 13, y: 15 }, toward: :s, length: 5 }]
    :doctor => [
      Errand { name: "the washerwoman", door: Cell { x: 12, y: 14 }, toward: :s, length: 4 },
      Errand { name: "the lamplighter", door: Cell { x: 14, y: 9 }, toward: :n, length: 5 },
    ]
    :priest => [Errand { name: "the sexton", door: Cell { x: 18, y: 24 }, toward: :s, length: 4 }]
    :mayor => [
      Errand { name: "the flower seller", door: Cell { x: 15, y: 16 }, toward: :s, length: 11 },
      Errand { name: "the alderman", door: Cell { x: 20, y: 9 }, toward: :n, length: 5 },
    ]
  }
}
