import ./helpers { van }
import ./timetable { Departure }

fn corrected(wagon: Wagon, given: [Answer]) -> Docket {
  var docket = of(wagon)
  for answer in given { docket.record(answer) }
  docket
}

test "a booked wagon's papers describe it, and their replies give its marks" {
  for wagon in timetable.booked_wagons(each(Departure.all)) {
    docket = of(wagon)
    expect docket.wagon(wagon.number) == wagon
    expect docket.answers.marks() == Mark.all.filter(mark => wagon.marks.has(mark))
  }
}

test "whatever the interview was told, the replies that are read back give the same marks" (
  load: Load,
  replies: [Reply; 4],
) {
  var answers = Answers { load, tonnes: 30, brakes: :weak, stop: :high_tor }
  for reply in replies {
    if answers.next_question() is some(:follow_up(asked)) { answers.record(:reply(asked, reply)) }
  }

  wagon = answers.wagon(901) else panic("no load has more than four follow-ups")
  expect of(wagon).answers.wagon(901) == wagon
}

test "marks that no reply explains stay until the load or a reply changes" {
  odd = van(marks: [:shifting, :food])
  harmless: List<Answer> = [
    :weight(90), :brakes(:weak), :destination(:millbrook), :number(7), :load(:crates),
    :reply(:is_food, :yes),
  ]
  expect corrected(odd, harmless).wagon(7)
    == Wagon { ..odd, number: 7, tonnes: 90, brakes: :weak, stop: :millbrook }
  expect corrected(odd, [:reply(:burns, :yes)]).marks() == [:flammable, :food]
}

test "a different load needs fresh replies and a fresh weight, even on the way back" {
  docket = corrected(van(marks: [:food]), [:load(:liquid), :load(:crates)])
  expect docket.answers.replies.is_empty() and docket.answers.tonnes is none
  expect docket.wagon(100) is none and docket.marks().is_empty()
}

test "a question that was spared is asked once a change brings it back" {
  poison = Wagon { ..van(marks: [:toxic]), kind: :tank }
  expect corrected(poison, [:reply(:poisons, :no)]).answers.next_question()
    == some(:follow_up(:is_food))
  washed = Wagon { ..van(), kind: :empty_tank }
  expect corrected(washed, [:reply(:unwashed, :yes)]).answers.next_question()
    == some(:follow_up(:explodes))
}

test "a tank that's both toxic and food is still both when another reply changes" {
  tank = Wagon { ..van(marks: [:toxic, :food]), kind: :tank }
  expect corrected(tank, [:reply(:burns, :yes)]).marks() == [:flammable, :toxic, :food]
}
