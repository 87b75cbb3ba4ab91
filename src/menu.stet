// Reads a caterer's menu.
import ./layout { Mistake }
import ./prose { Prose }

// `prose` is all that the menu says of the dish, including its name.
pub data Dish { name: Text, menu_name: Text, line: Size, prose: Prose }

pub fn read_dishes(menu_name: Str, file: Str) -> List<Dish> {
  lines = layout.read_lines(file)

  // Only the nurse can tell "pea-" and "nuts", which are one word, from "sesame-" and "coated".
  if lines.first_where(line => prose.ends_in_broken_word(line.text)) is some(broken) {
    fail broken.mistake("this line ends with a hyphen, so join the word up")
  }

  entries = layout.read_entries(lines, "dish")
  if entries.is_empty() {
    fail Mistake { line: none, message: "the menu has no dishes" }
  }

  entries.map(entry => {
    if is_note(entry.name) {
      fail entry.head.mistake(
        "\"{entry.name}\" isn't a dish, so indent this line under each dish that it's about"
      )
    }

    var text = entry.head.text
    for line in entry.continued { text.add("\n{line.text}") }
    Dish { name: entry.name, menu_name, line: entry.head.number, prose: Prose(text) }
  })
}

// A note may be about the dish above it, the one below or the whole menu, so it isn't guessed at.
fn is_note(name: Str) -> Bool {
  note_headings.has(Prose(name).words.map(word => word.key).join(" "))
}

const note_headings: List<Text> = [
  "allergen", "allergens", "allergy advice", "ingredients", "contains", "may contain", "note",
  "notes", "please note", "warning",
]
