// How the page names wagons and puts them into sentences.
import ./rules/placement { Placement }
import ./rules/planner { Trial }
import ./rules/wagon { Wagon, Weight }

// Such as "tank 542", to go in the middle of a sentence.
pub fn name(wagon: Wagon) -> Text {
  if wagon.kind == :spacer { "a spacer" } else { "{wagon.kind.noun} {wagon.number}" }
}

// Such as "van 214 and tank 542".
pub fn names(wagons: [Wagon]) -> Text { listed(wagons.map(name)) }

pub fn short_name(wagon: Wagon) -> Text {
  if wagon.kind == :spacer { "spacer" } else { "{wagon.number}" }
}

// What's painted on a wagon's side. The stop's initial is there for those who can't go by color.
pub fn lettering(wagon: Wagon) -> Text {
  if wagon.kind == :spacer { "" } else { "{wagon.number} {wagon.stop.title[..1]}" }
}

// Such as "19.5" or "40".
pub fn figure(tonnes: Weight) -> Text { tonnes.text().without_trailing_zeros() }

pub fn weight(tonnes: Weight) -> Text { "{figure(tonnes)} t" }

pub fn description(wagon: Wagon) -> Text {
  var parts: List<Text> = ["{weight(wagon.tonnes)} for {wagon.stop.title}"]
  for mark in wagon.marks { parts.push(mark.title) }
  if wagon.brakes != :working { parts.push("brakes {wagon.brakes.title.lower_ascii()}") }
  "{capitalized(name(wagon))}: {parts.join(", ")}"
}

// The page counts gaps from 1, which is right behind the engine.
pub fn gap_number(gap: Size) -> Int { gap + 1 }

// Such as "between van 214 and hopper 387".
pub fn position(wagons: [Wagon], gap: Size) -> Text {
  in_front: Text = if gap == 0 { "the engine" } else { name(wagons[gap - 1]) }
  behind = wagons.get(gap) else return "at the tail, behind {in_front}"
  "between {in_front} and {name(behind)}"
}

// Such as "1 spacer ahead and 2 behind".
pub fn spacers(place: Placement) -> Text {
  match (place.ahead, place.behind) {
    (0, 0) => "no spacer"
    (ahead, 0) => "{ahead.with_noun("spacer", "spacers")} ahead"
    (0, behind) => "{behind.with_noun("spacer", "spacers")} behind"
    (ahead, behind) => "{ahead.with_noun("spacer", "spacers")} ahead and {behind} behind"
  }
}

pub fn outcome(trial: Trial) -> Text {
  breach = trial.breaches.first()
    else return "permitted with {spacers(trial.place)}, {trial.minutes} minutes"
  "breaks {breach.fault.rule.code}, {breach.fault.rule.title.lower_ascii()}"
}

pub fn capitalized(words: Str) -> Text { words[..1].upper_ascii() + words[1..] }

// Such as "1, 2 and 5".
pub fn listed(items: [Text], last_link: Str = "and") -> Text {
  [.., last] = items else return ""
  if items.size == 1 { last } else { "{items[..items.size - 1].join(", ")} {last_link} {last}" }
}

expect listed(["1"]) == "1"
expect listed(["1", "2", "5"]) == "1, 2 and 5"
