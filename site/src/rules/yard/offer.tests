import ../helpers { van }

fn ids_of(entries: [Entry]) -> Text { entries.map(entry => entry.id).join(" ") }

type Fate = waits | struck | coupled

test "whichever wagons are struck off, and whichever others are coupled, each has its old turn" {
  var yard = with_waiting([3, 4, 1, 2])
  entries = copy yard.waiting
  fates = entries.map(_ => Fate.all[each(0..3)])
  yard.strike_off(entries.filter(it => fates[it.wagon.number - 1] == :struck).map(it => it.id))

  var expected = List<Entry>()
  for entry in entries {
    if fates[entry.wagon.number - 1] != :coupled {
      expected.push(entry)
    } else {
      light = Wagon { ..entry.wagon, tonnes: 20, stop: :millbrook }
      expect yard.couple(:evening, light, Placement { gap: 0 }, placed: entry)
    }
  }

  expect yard.leave_waiting(van(), none, "last")
  before = copy yard
  expect yard.put_back(before.struck_off())
  expect yard
    == Yard { ..before, waiting: expected + [Entry { id: "last", wagon: van() }], struck: [] }
}

test "a wagon whose number has been taken stays on offer, and keeps its turn until that's free" {
  var yard = with_waiting([1, 2, 3, 4])
  yard.strike_off(["1", "2", "4"])
  expect yard.leave_waiting(Wagon { ..van(), number: 2 }, none, "twin")
  expect yard.put_back(yard.struck_off())
  expect ids_of(yard.waiting) == "1 3 4 twin" and ids_of(yard.struck_off()) == "2"

  expect yard.leave_waiting(van(), yard.waiting.last(), "unused")
    and yard.put_back(yard.struck_off())
  expect ids_of(yard.waiting) == "1 2 3 4 twin" and yard.struck_off().is_empty()
}

test "a saved yard is refused if a wagon on offer has no turn in the list" {
  var yard = with_waiting([1, 2, 3])
  yard.strike_off(["1", "3"])
  saved = json.encode(yard)
  expect json.try_decode<Yard>(saved) == yard
  expect json.try_decode<Yard>(saved.replace(`"ahead":1`, `"ahead":2`)) is none
  out_of_order = saved.replace(`"ahead":0`, `"ahead": 1`).replace(`"ahead":1`, `"ahead":0`)
  expect json.try_decode<Yard>(out_of_order) is none
}
