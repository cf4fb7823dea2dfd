import ./helpers { van }
import ./placement { Placement }

test "a wagon may keep its own number, and only a draft's may have one that the draft has freed" {
  var yard = Yard()
  expect yard.leave_waiting(van(), none, "id")
  var draft = Draft(:morning, yard.wagons(:morning))
  draft.correct(214, Wagon { ..draft.wagons()[0], number: 1 })
  draft.take_out(820)
  draft.add(Wagon { ..van(), number: 7 }, Placement { gap: 0 })

  askers: List<Whose> = [
    :late(none),
    :late(yard.waiting.first()),
    :drafted(none),
    :drafted(draft.wagons().first()),
  ]
  (listed, morning, noon) =
    (Whereabouts.waiting_list, Whereabouts.train(:morning), Whereabouts.train(:noon))
  holders: List<(Int, List<Whereabouts?>)> = [
    (100, [listed, none, listed, listed]),
    (7, [some(:draft), some(:draft), some(:draft), none]),
    (214, [morning, morning, none, none]),
    (820, [morning, morning, some(:taken_out), some(:taken_out)]),
    (352, [noon, noon, noon, noon]),
    (2, [none, none, none, none]),
  ]
  for (number, expected) in holders {
    expect askers.map(whose => holder_of(number, whose, yard, draft)) == expected
  }
}
