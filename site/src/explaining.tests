import ./rules/helpers { van }
import ./rules/placement

fn first_reason(wagons: [Wagon]) -> Text {
  var numbered: List<Wagon> = wagons
  for at, edit wagon in numbered { wagon.number = at + 1 }
  breach(trip.breaches(numbered)[0], numbered)
}

test "a limit is given beside the figure that passes it" {
  expect first_reason(List.filled(12, van(stop: :cinder_cross)))
    == "After Millbrook, the train would be 186 m long, and the limit for the short loop is 175 m."
  expect first_reason(List.filled(5, van(tonnes: 73)))
    == "After Cinder Cross, the wagons would weigh 365 t, and the limit for the long climb is 360 t."

  // This is 79.8%, which mustn't be shown as the 80% that's needed.
  expect first_reason([van(tonnes: 41, brakes: :weak), van(tonnes: 63)])
    == "After High Tor, the brakes would hold 79% of the weight, and the least for the steep descent is 80%."
  expect first_reason([van(), van(tonnes: 15)] + List.filled(3, van(tonnes: 85)))
    == "From the start, van 2 would have 255 t behind it, and at 15 t it may only have 250 t."
}

test "the wagons at fault are named from those that are still aboard" {
  (leaving, dead) = (van(stop: :millbrook), van(tonnes: 20, brakes: :cut_out))
  expect first_reason([leaving, van(tonnes: 90), dead, leaving])
    == "After Millbrook, van 3 would be last, with its brakes cut out."
  expect first_reason([dead, leaving, dead, van(tonnes: 90)])
    == "After Millbrook, van 1 and van 3 would be side by side, both with their brakes cut out."
  expect first_reason([leaving, van(), van(marks: [:explosive, :flammable])])
    == "After Millbrook, van 3 (explosive) would be only 1 wagon from the engine."
  expect first_reason([van(marks: [:flame, :food]), leaving, van(marks: [:toxic, :shifting])])
    == "After Millbrook, van 3 (toxic) would be next to van 1 (food)."
}

test "any breach can be put into words" (wagons: List<Wagon>) {
  for found in trip.breaches(wagons) { expect not breach(found, wagons).contains("()") }
}

test "each separation is told with its own marks, and the wagons between" {
  expect first_reason([van(marks: [:flame, :food]), van(), van(marks: [:explosive])])
    == "From the start, van 3 (explosive) would be only 1 wagon from van 1 (live flame)."
  expect first_reason([van(marks: [:food, :animals]), van(marks: [:shifting])])
    == "From the start, van 2 (may shift) would be next to van 1 (animals)."
}

test "a draft's finding names every wagon at fault, and its cures are named with their spacers" {
  (poison, food) = (Wagon { ..van(marks: [:toxic]), number: 2 }, van(marks: [:food]))
  wagons = [
    Wagon { ..food, number: 1 },
    poison,
    Wagon { ..food, number: 3 },
    placement.spacer_for(poison),
  ]
  expect findings.of(wagons).map(found => finding(found, wagons)) == [
    "From the start, van 2 (toxic) would be next to van 1 (food), and van 2 (toxic) would be next to van 3 (food).",
  ]
  expect cures(wagons) == "Only the removal of van 2 (with its 1 spacer) would make it fit."
  expect cures(wagons + [Wagon { ..van(brakes: :cut_out), number: 4 }])
    == "No one wagon's removal would make it fit."
}
