// The wording that changes how an allergen elsewhere in the same sentence is read.

// A warning is how a may-contain phrase begins. One that's missing here hides nothing, because the
// allergen that it names is still a mention.
pub type Cue = | warning

pub fn Cue.phrases(self) -> List<Text> {
  match self {
    :warning => may_contain() + shared_facility()
  }
}

fn may_contain() -> List<Text> {
  combinations([["may", "might", "can", "could"], ["contain", "also contain", "still contain"]])
}

fn shared_facility() -> List<Text> {
  combinations([
    ["produced", "made", "manufactured", "processed", "prepared", "baked", "packed", "packaged"],
    [
      "in a facility",
      "in a factory",
      "in a plant",
      "in a kitchen",
      "in a bakery",
      "in the same facility",
      "on equipment",
      "on shared equipment",
    ],
    ["with", "as"] + combinations([
      ["that", "that also", "which", "which also"],
      ["handles", "processes", "uses"],
    ]),
  ])
}

// Returns every phrase that takes one choice from each part.
fn combinations(parts: [List<Text>]) -> List<Text> {
  var phrases = copy parts[0]
  for part in parts[1..] {
    phrases = phrases.flat_map(start => part.map(choice => "{start} {choice}"))
  }

  phrases
}
