fn after(given: [Answer]) -> Answers {
  var answers = Answers {}
  for answer in given { answers.record(answer) }
  answers
}

test "the load and its follow-ups come first, then the weight, the brakes and the stop" {
  var answers = Answers {}
  steps: List<(Question, Answer)> = [
    (:load, :load(:chilled)),
    (:follow_up(:has_motor), :reply(:has_motor, :yes)),
    (:weight, :weight(44)),
    (:brakes, :brakes(:weak)),
    (:destination, :destination(:high_tor)),
  ]
  for (question, answer) in steps {
    expect answers.next_question() == question and answers.wagon(901) is none
    answers.record(answer)
  }

  expect answers.wagon(901) == Wagon {
    number: 901,
    kind: :chilled,
    tonnes: 44,
    stop: :high_tor,
    brakes: :weak,
    marks: [:flame, :food],
  }
}

test "not sure counts as yes, and spares no question" {
  answers =
    after([:load(:liquid), :reply(:explodes, :no), :reply(:burns, :no), :reply(:poisons, :unsure)])
  expect answers.marks() == [:toxic]
  expect answers.next_question() == some(:follow_up(:is_food))
}

test "nobody is asked whether poison is food, unless the load is mixed" {
  mixed =
    after([:load(:crates), :reply(:explodes, :no), :reply(:burns, :no), :reply(:poisons, :yes)])
  expect mixed.next_question() == some(:follow_up(:is_food))
  answers =
    after([:load(:liquid), :reply(:explodes, :no), :reply(:burns, :no), :reply(:poisons, :yes)])
  expect answers.next_question() == some(:weight)
}

test "an empty tank is as dangerous as its last load, until it's washed" {
  var answers = after([:load(:empty_tank), :reply(:unwashed, :unsure), :reply(:burns, :yes)])
  expect answers.marks() == [:flammable]
  answers.record(:reply(:unwashed, :no))
  expect answers.marks().is_empty() and answers.next_question() == some(:weight)
}

test "another load is asked about afresh, but the same one keeps its replies and its weight" {
  var answers = after([
    :load(:liquid), :reply(:explodes, :no), :reply(:burns, :no), :weight(50), :load(:liquid),
  ])
  expect answers.next_question() == some(:follow_up(:poisons)) and answers.tonnes == 50
  answers.record(:load(:bulk))
  expect answers.next_question() == some(:follow_up(:explodes)) and answers.tonnes is none
}

test "each load is asked about everything that could restrict its neighbors" {
  cases: List<(Load, List<Mark>)> = [
    (:crates, [:explosive, :flammable, :toxic, :food]),
    (:liquid, [:explosive, :flammable, :toxic, :food]),
    (:chilled, [:flame, :food]),
    (:livestock, [:flame, :animals]),
    (:bulk, [:explosive, :flammable, :toxic, :food]),
    (:long, [:shifting]),
    (:empty_van, []),
    (:empty_tank, [:explosive, :flammable, :toxic]),
  ]
  for (load, marks) in cases {
    var answers = after([:load(load)])
    while answers.next_question() is some(:follow_up(asked)) {
      answers.record(:reply(asked, :unsure))
    }

    expect answers.marks() == marks
  }
}

test "a tank with residue is asked about its last load" {
  var answers = after([:load(:empty_tank), :reply(:unwashed, :yes)])
  expect answers.next_question() == some(:follow_up(:explodes))
  answers.record(:reply(:explodes, :no))
  expect answers.next_question() == some(:follow_up(:burns))
  answers.record(:reply(:burns, :yes))
  expect answers.next_question() == some(:follow_up(:poisons))
  expect answers.marks() == [:flammable]
}

test "grain is still food when it's flammable" {
  var answers =
    after([:load(:bulk), :reply(:explodes, :no), :reply(:burns, :yes), :reply(:poisons, :no)])
  expect answers.next_question() == some(:follow_up(:is_food))
  answers.record(:reply(:is_food, :yes))
  expect answers.marks() == [:flammable, :food]
}

test "explosives are asked about first, and no reply to that spares a question" {
  reply = each(Reply.all)
  expect after([:load(each(Load.crates, :liquid, :bulk)), :reply(:explodes, reply)]).follow_ups()
    == [:explodes, :burns, :poisons, :is_food]
  expect after([:load(:empty_tank), :reply(:explodes, reply)]).follow_ups()
    == [:unwashed, :explodes, :burns, :poisons]
}
