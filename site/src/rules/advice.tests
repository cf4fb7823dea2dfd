import ./helpers { marked, van }

test "the rule that closes the most gaps is named first" {
  plan = planner.plan([marked(:food), marked(:food)], marked(:toxic), 0)
  expect obstacles(plan)
    == [Obstacle { rule: :poison, gaps: [0, 1, 2] }, Obstacle { rule: :engine, gaps: [0] }]
}

test "a spacer that mends one rule can break another" {
  wagons = List.filled(4, van(marks: [:food], tonnes: 80))
  late = van(marks: [:toxic], tonnes: 30)
  miss = nearest_miss(wagons, late, 4, 2) else panic("there are spacers to try")
  expect miss.place.spacers() == 1
  expect first_of_each_rule(miss.breaches).map(breach => breach.fault.rule) == [:weight]
  expect nearest_miss(wagons, late, 4, 0) is none
  expect spacers_needed(wagons, late) is none
}

test "the spacers that are asked for are enough, and no fewer are" (
  wagons: [Wagon; 2],
  late: Wagon,
) {
  needed = spacers_needed(wagons, late) else max_spacers + 1
  for on_hand in 0..=max_spacers {
    expect (planner.plan(wagons, late, on_hand).best is none) == (on_hand < needed)
  }
}

test "a heavy wagon for High Tor only fits the lighter trains" {
  expect trains_with_room(Yard(), van(tonnes: 80, stop: :high_tor)) == [:noon, :evening]
}

test "a rule that's broken on several legs is given once, for the first of them" {
  breaches = trip.breaches([van(stop: :millbrook), marked(:toxic), marked(:food)])
  expect breaches.size == 7
  expect first_of_each_rule(breaches).map(breach => (breach.fault.rule, breach.leg))
    == [(:poison, :millbrook), (:engine, :cinder_cross)]
}

test "the nearest miss breaks the fewest rules, even if it takes more spacers" {
  wagons = List.filled(4, van(marks: [:food], tonnes: 80))
  late = van(marks: [:toxic], tonnes: 30)
  expect nearest_miss(wagons, late, 2, 2)?.place == Placement { gap: 2, ahead: 1, behind: 1 }
  expect nearest_miss(wagons, late, 2, 1)?.place == Placement { gap: 2, ahead: 1 }
}
