import ./rules/helpers { van }

fn words(place: Placement) -> List<Text> {
  wagons = List.filled_by(8, at => Wagon { ..van(), number: at + 1 })
  steps(wagons, Wagon { ..van(), number: 901 }, place).map(step => "{step.words} {step.minutes}")
}

test "the wagons that are drawn aside open the train at the gap that's named" {
  expect words(Placement { gap: 0 })
    == ["Take the engine off. 3", "Couple van 901 between the engine and van 1. 5"]
  expect words(Placement { gap: 3 }) == [
    "Take the engine off, and draw the first 3 wagons forward. 9",
    "Couple van 901 between van 3 and van 4. 5",
  ]
  expect words(Placement { gap: 4 })
    == ["Draw the last 4 wagons back. 8", "Couple van 901 between van 4 and van 5. 5"]
  expect words(Placement { gap: 7 })
    == ["Draw the last wagon back. 2", "Couple van 901 between van 7 and van 8. 5"]
}

test "each side's spacers are named for that side" {
  expect words(Placement { gap: 8, ahead: 2, behind: 1 }) == [
    "Make up van 901 with 2 spacers ahead and 1 behind, all for Saltmarsh. 12",
    "Couple them at the tail, behind van 8. 5",
  ]
  expect words(Placement { gap: 8, behind: 2 })[0]
    == "Make up van 901 with 2 spacers behind, all for Saltmarsh. 8"
}
