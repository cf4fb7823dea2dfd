import ./helpers { marked, van }

fn codes(plan: Plan) -> List<Text> {
  plan.gaps.map(trial => "{trial.breaches.first()?.fault.rule.code else "ok"}")
}

test "a harmless wagon goes on the tail" {
  found = plan([van(), van()], van(), 2)
  expect found.gaps.map(trial => trial.minutes) == [8, 7, 5]
  expect found.best?.place == Placement { gap: 2 }
}

test "an empty train has one gap, and explosives need two spacers there" {
  expect plan([], marked(:explosive), 2).best?.place == Placement { gap: 0, ahead: 2 }
  expect plan([], marked(:explosive), 1).best is none
}

test "a gap that's safe in the yard is rejected if it isn't after a stop" {
  wagons = [marked(:food), van(stop: :millbrook), van()]
  found = plan(wagons, marked(:toxic), 0)
  expect codes(found) == ["S1", "S4", "S4", "ok"]
  expect found.gaps[2].breaches[0].leg == :cinder_cross
}

test "spacers go on the side that needs them" {
  found = plan([marked(:food), marked(:food)], marked(:toxic), 2)
  expect found.gaps.map(trial => (trial.place.ahead, trial.place.behind))
    == [(1, 1), (1, 1), (1, 0)]
  expect found.best?.minutes == 9
}

test "a spacer can be the last wagon's brakes" {
  found = plan([van(tonnes: 90)], van(tonnes: 20, brakes: :cut_out), 1)
  expect found.gaps[1].place == Placement { gap: 1, behind: 1 }

  // The front is a minute quicker than fetching the spacer.
  expect found.best?.place == Placement { gap: 0 }
}

test "a spacer's own weight counts" {
  wagons = List.filled(4, van(marks: [:food], tonnes: 80))
  expect plan(wagons, van(marks: [:toxic], tonnes: 20), 4).best is not none
  expect plan(wagons, van(marks: [:toxic], tonnes: 21), 4).best is none
}

test "a tie goes to the fewest spacers, and then to the rear" {
  trial = Trial { place: Placement { gap: 1 }, minutes: 9, breaches: [] }
  further_back = Trial { ..trial, place: Placement { gap: 2 } }
  with_spacer = Trial { ..trial, place: Placement { gap: 3, ahead: 1 } }
  expect quickest([trial, further_back, with_spacer]) == further_back
}

test "a spacer that would do on either side goes ahead" {
  // The wagon is short of braking for the descent, wherever the spacer's brakes are.
  found = plan([van(tonnes: 20)], van(tonnes: 20, brakes: :weak), 4)
  expect found.gaps.map(trial => trial.place)
    == [Placement { gap: 0, ahead: 1 }, Placement { gap: 1, ahead: 1 }]
  expect try_placement([van(tonnes: 20)], van(tonnes: 20, brakes: :weak), Placement {
    gap: 1,
    behind: 1,
  }).is_permitted()
}

test "a gap that needs no spacer wins a tie with one further back that does" {
  found = plan([van(), van(), marked(:food)], marked(:toxic), 2)
  expect found.gaps[1..].map(trial => trial.minutes) == [9, 11, 9]
  expect found.best?.place == Placement { gap: 1 }
}
