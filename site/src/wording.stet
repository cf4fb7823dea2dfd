// How the page names wagons and puts them into sentences.
import ./rules/wagon { Wagon }

// Such as "tank 542", to go in the middle of a sentence.
pub fn name(wagon: Wagon) -> Text {
  if wagon.kind == :spacer { "a spacer" } else { "{wagon.kind.noun} {wagon.number}" }
}

// What's painted on a wagon's side. The stop's initial is there for those who can't go by color.
pub fn lettering(wagon: Wagon) -> Text {
  if wagon.kind == :spacer { "" } else { "{wagon.number} {wagon.stop.title[..1]}" }
}

pub fn description(wagon: Wagon) -> Text {
  var parts: List<Text> = ["{wagon.tonnes} t for {wagon.stop.title}"]
  for mark in wagon.marks { parts.push(mark.title) }
  if wagon.brakes != :working { parts.push("brakes {wagon.brakes.title.lower_ascii()}") }
  "{capitalized(name(wagon))}: {parts.join(", ")}"
}

pub fn capitalized(words: Str) -> Text { words[..1].upper_ascii() + words[1..] }

// Such as "1, 2 and 5".
pub fn listed(items: [Text]) -> Text {
  [.., last] = items else return ""
  if items.size == 1 { last } else { "{items[..items.size - 1].join(", ")} and {last}" }
}

expect listed(["1"]) == "1"
expect listed(["1", "2", "5"]) == "1, 2 and 5"
