// Reads a caterer's menu.
import ./layout { Mistake }
import ./prose { Prose }

// `prose` is all that the menu says of the dish, including its name.
pub data Dish { name: Text, menu_name: Text, line: Size, prose: Prose }

pub fn read_dishes(menu_name: Str, file: Str) -> List<Dish> {
  entries = layout.read_entries(file, "dish")
  if entries.is_empty() {
    fail Mistake { line: none, message: "the menu has no dishes" }
  }

  entries.map(entry => {
    var text = entry.head.text
    for line in entry.continued { text.add("\n{line.text}") }
    Dish { name: entry.name, menu_name, line: entry.head.number, prose: Prose(text) }
  })
}
