// From door to door, with both included. This walks the way for itself, and doesn't ask the errand.
pub fn squares_of(errand: Errand) -> List<Cell> {
  var squares: List<Cell> = [errand.door]
  for step in 0..errand.length { squares.push(squares[step].toward(errand.toward)) }
  squares
}

expect squares_of(Errand { name: "the postman", door: Cell { x: 3, y: 7 }, toward: :n, length: 2 })
  == [Cell { x: 3, y: 7 }, Cell { x: 3, y: 6 }, Cell { x: 3, y: 5 }]
