import ./helpers { van }

fn train() -> List<Wagon> {
  stops: List<Stop> = [:saltmarsh, :saltmarsh, :high_tor, :high_tor, :millbrook, :millbrook]
  stops.map(stop => van(stop: stop))
}

fn shunt(stop: Stop, gap: Size) -> Shunt { measure(train(), van(stop: stop), Placement { gap }) }

test "the shunter works from the quicker end" {
  expect shunt(:saltmarsh, 0) == Shunt { end: :front, wagons_drawn: 0, spacers: 0, extra_cuts: 0 }
  expect shunt(:saltmarsh, 2).end == :front and shunt(:saltmarsh, 2).minutes() == 3 + 4 + 5
  expect shunt(:high_tor, 3).end == :rear and shunt(:high_tor, 3).minutes() == 6 + 5
  expect shunt(:millbrook, 6).minutes() == 5
}

test "a wagon that's apart from the others for its stop takes a cut of its own" {
  expect shunt(:millbrook, 0).extra_cuts == 1
  expect shunt(:millbrook, 0).minutes() == 3 + 5 + 6
}

test "a wagon that splits an earlier stop's wagons makes a cut there" {
  expect shunt(:saltmarsh, 3).extra_cuts == 1
}

test "a wagon joins its own stop's wagons for free once those between have come off" {
  expect shunt(:high_tor, 6).extra_cuts == 0
}

test "each spacer takes four minutes, and comes off in its wagon's cut" {
  spaced = measure(train(), van(stop: :millbrook), Placement { gap: 6, ahead: 2, behind: 1 })
  expect spaced.minutes() == 5 + 12
}

test "no placement is quicker than coupling one wagon" (wagons: List<Wagon>, late: Wagon) {
  for gap in 0..=wagons.size {
    expect measure(wagons, late, Placement { gap }).minutes() >= 5
  }
}
