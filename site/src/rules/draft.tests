import ./helpers { van }

fn numbered(number: Int) -> Wagon { Wagon { ..van(), number } }

fn numbers_of(wagons: [Wagon]) -> List<Int> { wagons.map(wagon => wagon.number) }

// A late wagon has been coupled between wagon 2 and its spacer.
fn parted() -> Draft {
  Draft(:noon, [
    numbered(1), placement.spacer_for(numbered(2)), numbered(3), numbered(2), numbered(4),
  ])
}

test "a wagon's spacers come out with it, even if another wagon stands between them" {
  var draft = parted()
  draft.take_out(2)
  expect numbers_of(draft.wagons()) == [1, 3, 4]
  expect draft.to_wait() == [numbered(2)] and draft.spacers_freed() == 1
}

test "wagons wait front first, whatever order they were taken out in, and keep their numbers" {
  var draft = parted()
  for number in [4, 1, 3] { draft.take_out(number) }
  expect numbers_of(draft.to_wait()) == [1, 3, 4] and draft.spacers_freed() == 0
  expect [1, 2, 5].map(number => draft.whereabouts(number))
    == [some(:taken_out), some(:draft), none]

  draft.take_out_all()
  expect draft.wagons().is_empty() and numbers_of(draft.to_wait()) == [1, 3, 2, 4]
  expect draft.opened() == parted().wagons()
}

test "spacers follow a corrected wagon's number and stop, and it waits as it was corrected" {
  var draft = parted()
  corrected = Wagon { ..van(tonnes: 55, stop: :high_tor), number: 9 }
  draft.correct(2, corrected)
  expect draft.wagons()
    == [numbered(1), placement.spacer_for(corrected), numbered(3), corrected, numbered(4)]
  expect draft.whereabouts(2) is none and Set.of(draft.new_numbers()) == Set.of([9])

  draft.take_out(9)
  expect draft.to_wait() == [corrected] and draft.spacers_freed() == 1
}

test "a wagon is added at the gap that's shown, whatever has been taken out in front of it" {
  var draft = parted()
  draft.take_out(2)
  gap = each(0..=3)
  draft.add(numbered(9), Placement { gap, ahead: 1, behind: 2 })
  expect numbers_of(draft.wagons()) == [1, 3, 4][..gap] + [9, 9, 9, 9] + [1, 3, 4][gap..]
  expect draft.wagons()[gap + 1] == numbered(9)
}

test "a wagon that's added and taken out again leaves nothing behind, and frees its number" {
  var draft = parted()
  draft.add(numbered(9), Placement { gap: 1, ahead: 4 })
  expect draft.has_changes()
  draft.take_out(9)
  expect draft.taken_out().is_empty() and draft.whereabouts(9) is none and not draft.has_changes()
}
