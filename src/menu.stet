// Reads a caterer's menu.
import ./layout { Entry, Line, Mistake }
import ./prose { Prose }

// `prose` is all that the menu says of this dish alone, including its name.
pub data Dish { name: Text, menu_name: Text, line: Size, prose: Prose }

// What a menu says of all its dishes, from the name "All dishes" on.
pub data Notice { line: Size, prose: Prose }

pub data Menu { dishes: List<Dish>, notices: List<Notice> = [] }

// One dish of one menu, by their indexes.
pub data Place { menu: Size, dish: Size }

pub fn Place.dish_in(self, menus: [Menu]) -> read Dish { menus[@menu].dishes[@dish] }

pub spec fn Place.is_in(self, menus: [Menu]) -> Bool {
  @menu < menus.size and @dish < menus[@menu].dishes.size
}

// Returns the place of every dish, in the menus' order.
pub fn places_in(menus: [Menu]) -> List<Place> {
  claim every place: Place { result.has(place) == place.is_in(menus) }

  var places = List<Place>()
  for menu in 0..menus.size {
    for dish in 0..menus[menu].dishes.size {
      invariant every place: Place {
        places.has(place)
          == ((place.menu < menu and place.is_in(menus))
            or (place.menu == menu and place.dish < dish))
      }

      places.push(Place { menu, dish })
    }
  }

  places
}

pub fn read_menu(menu_name: Str, file: Str) -> Menu {
  lines = layout.read_lines(file)

  // Only the nurse can tell "pea-" and "nuts", which are one word, from "sesame-" and "coated".
  if lines.first_where(line => prose.ends_in_broken_word(line.text)) is some(broken) {
    fail broken.mistake("this line ends with a hyphen, so join the word up")
  }

  refuse_stray_notices(lines)
  var dishes = List<Dish>(), notices = List<Notice>()
  for entry in layout.read_entries(lines, "dish") {
    heading = words_of(entry.name)

    // A note may be about the dish above it, the one below or them all, so it isn't guessed at.
    if note_headings.has(heading) {
      fail entry.head.mistake(
        "\"{entry.name}\" isn't a dish, so indent this line under each dish that it's about, or begin it with \"All dishes:\" if it's about the whole menu"
      )
    }

    line = entry.head.number
    if heading == notice_heading {
      notices.push(Notice { line, prose: prose_of(entry) })
    } else {
      dishes.push(Dish { name: entry.name, menu_name, line, prose: prose_of(entry) })
    }
  }

  if dishes.is_empty() {
    fail Mistake { line: none, message: "the menu has no dishes" }
  }

  Menu { dishes, notices }
}

// Read as a dish or as part of one, "All dishes may contain: peanuts" would leave the other dishes
// looking safe. This comes before the layout is read, whose advice would be to indent the line.
fn refuse_stray_notices(lines: [Line]) {
  var is_in_notice = false
  for line in lines {
    if not line.is_indented {
      is_in_notice = line.text.cut(':') is (name, some(_)) and words_of(name) == notice_heading
    }

    if not is_in_notice and is_about_all_dishes(line) {
      fail line.mistake(
        "begin an unindented line with \"All dishes:\" if this is about the whole menu, and otherwise reword it"
      )
    }
  }
}

fn is_about_all_dishes(line: Line) -> Bool {
  prose.first_keys(line.text, 3) is ["all", "dishes", ..] | ["all", "our", "dishes"]
}

fn prose_of(entry: Entry) -> Prose {
  var text = copy entry.head.text
  for line in entry.continued { text.add("\n{line.text}") }
  Prose(text)
}

fn words_of(name: Str) -> Text { Prose(name).words.map(word => word.key).join(" ") }

const notice_heading = "all dishes"

const note_headings: List<Text> = [
  "allergen", "allergens", "allergy advice", "ingredients", "contains", "may contain", "note",
  "notes", "please note", "warning",
]
