// The shunting that a placement takes, as steps for the foreman to follow.
import ./rules/placement { Placement }
import ./rules/shunting { Shunt }
import ./rules/wagon { Wagon }
import ./wording

pub data Step { words: Text, minutes: Int }

pub fn steps(wagons: [Wagon], late: Wagon, place: Placement) -> List<Step> {
  shunt = shunting.measure(wagons, late, place)
  cuts = shunt.extra_cuts.with_noun("extra cut", "extra cuts")
  coupled: Text = if shunt.spacers == 0 { wording.name(late) } else { "them" }
  all: List<Step> = [
    Step {
      words: opening(shunt),
      minutes: shunting.opening_minutes(shunt.end, shunt.wagons_drawn),
    },
    Step {
      words: "Make up {wording.name(late)} with {wording.spacers(place)}, all for {late.stop.title}.",
      minutes: shunt.spacers * shunting.minutes_per_spacer,
    },
    Step {
      words: "Couple {coupled} {wording.position(wagons, place.gap)}.",
      minutes: shunting.coupling_minutes,
    },
    Step {
      words: "Warn the crew of {cuts} down the line, to get wagons out.",
      minutes: shunt.extra_cuts * shunting.minutes_per_cut,
    },
  ]
  all.filter(step => step.minutes > 0)
}

fn opening(shunt: Shunt) -> Text {
  drawn: Text = if shunt.wagons_drawn == 1 { "wagon" } else { "{shunt.wagons_drawn} wagons" }
  match shunt.end {
    :front if shunt.wagons_drawn == 0 => "Take the engine off."
    :front => "Take the engine off, and draw the first {drawn} forward."
    :rear => "Draw the last {drawn} back."
  }
}

test "the steps add up to the minutes that the planner went by" (wagons: List<Wagon>, late: Wagon) {
  for gap in 0..=wagons.size {
    place = Placement { gap, ahead: gap % 3, behind: gap % 2 }
    total = steps(wagons, late, place).sum(step => step.minutes)
    expect total == shunting.measure(wagons, late, place).minutes()
  }
}
