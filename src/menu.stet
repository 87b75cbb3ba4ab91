// Reads a caterer's menu.
import ./layout { Entry, Line, Mistake }
import ./prose { Prose }

// `prose` is all that the menu says of this dish alone, including its name.
pub data Dish { name: Text, menu_name: Text, line: Size, prose: Prose }

// What a menu says of all its dishes, from the name "All dishes" on.
pub data Notice { line: Size, prose: Prose }

pub data Menu { dishes: List<Dish>, notices: List<Notice> = [] }

// One dish of one menu, by their indexes.
pub data Place { menu: Size, dish: Size }

pub fn Place.dish_in(self, menus: [Menu]) -> read Dish { menus[@menu].dishes[@dish] }

pub spec fn Place.is_in(self, menus: [Menu]) -> Bool {
  @menu < menus.size and @dish < menus[@menu].dishes.size
}

// Returns the place of every dish, in the menus' order.
pub fn places_in(menus: [Menu]) -> List<Place> {
  claim every place: Place { result.has(place) == place.is_in(menus) }

  var places = List<Place>()
  for menu in 0..menus.size {
    for dish in 0..menus[menu].dishes.size {
      invariant every place: Place {
        places.has(place)
          == ((place.menu < menu and place.is_in(menus))
            or (place.menu == menu and place.dish < dish))
      }

      places.push(Place { menu, dish })
    }
  }

  places
}

pub fn read_menu(menu_name: Str, file: Str) -> Menu {
  lines = layout.read_lines(file)

  // Only the nurse can tell "pea-" and "nuts", which are one word, from "sesame-" and "coated".
  if lines.first_where(line => prose.ends_in_broken_word(line.text)) is some(broken) {
    fail broken.mistake("this line ends with a hyphen, so join the word up")
  }

  (notice_lines, dish_lines) = notices_and_dishes(lines)

  // Read as a dish or as part of one, "All dishes may contain: peanuts" would leave the other
  // dishes looking safe. This comes before the layout is read, whose advice would be to indent the
  // line.
  if dish_lines.first_where(is_about_all_dishes) is some(stray) {
    fail stray.mistake(
      "begin an unindented line with \"All dishes:\" if this is about the whole menu, and otherwise reword it"
    )
  }

  var dishes = List<Dish>()
  for entry in layout.read_entries(dish_lines, "dish") { dishes.push(read_dish(menu_name, entry)) }
  if dishes.is_empty() {
    fail Mistake { line: none, message: "the menu has no dishes" }
  }

  notices = layout.read_entries(notice_lines, "notice")
    .map(entry => Notice { line: entry.head.number, prose: prose_of(entry) })

  Menu { dishes, notices }
}

// Returns the lines that begin a notice or are indented under one, and then all the others.
fn notices_and_dishes(take lines: List<Line>) -> (List<Line>, List<Line>) {
  var notice_lines = List<Line>(), dish_lines = List<Line>(), is_in_notice = false
  for line in take lines {
    if not line.is_indented {
      is_in_notice = line.heading() is some((name, _)) and words_of(name) == notice_name
    }

    if is_in_notice { notice_lines.push(line) } else { dish_lines.push(line) }
  }

  (notice_lines, dish_lines)
}

fn is_about_all_dishes(line: Line) -> Bool {
  keys = prose.first_keys(line.text, longest_opening)
  openings_about_all.any(opening => keys.first_items(opening.size) == opening)
}

fn read_dish(menu_name: Str, take entry: Entry) -> Dish {
  // A note may be about the dish above it, the one below or them all, so it isn't guessed at.
  if note_headings.has(words_of(entry.name)) {
    fail entry.head.mistake(
      "\"{entry.name}\" isn't a dish, so indent this line under each dish that it's about, or begin it with \"All dishes:\" if it's about the whole menu"
    )
  }

  Dish { name: entry.name, menu_name, line: entry.head.number, prose: prose_of(entry) }
}

fn prose_of(entry: Entry) -> Prose {
  var text = copy entry.head.text
  for line in entry.continued { text.add("\n{line.text}") }
  Prose(text)
}

// Writes a name as the constants below are written, so that only its words count.
fn words_of(name: Str) -> Text { prose.keys_in(name).join(" ") }

const notice_name = "all dishes"

const openings_about_all: List<List<Text>> =
  [notice_name, "all our dishes"].map(opening => prose.keys_in(opening))

const longest_opening: Size =
  openings_about_all.map(opening => opening.size).max() else panic("there are openings")

const note_headings: List<Text> = [
  "allergen", "allergens", "allergy advice", "ingredients", "contains", "may contain", "note",
  "notes", "please note", "warning",
]
