// What the tests in this folder share, besides the helpers of town.tests and main.tests.
import ../names { Name }
import ../town { Town, play }

// The breath that `look` shows for this carrier, such as "87%".
pub fn breath_shown(edit state: Town, name: Name) -> Text {
  view = play(edit state, name, "look")
  row = view.lines().first_where(line => line.contains(" {name} ")) else panic("they have hold")
  row.cut_last(' ').1 else panic("a row has several words")
}
