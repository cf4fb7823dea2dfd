// The interview's words.
import ./rules/interview { Answers }
import ./rules/questions { FollowUp, Question }
import ./wording

pub fn prompt(question: Question, answers: Answers, is_late: Bool) -> Str {
  match question {
    :load if is_late => "A wagon has come in late. What's it carrying?"
    :load => "What's it carrying?"
    :follow_up(follow_up) => follow_up_prompt(follow_up, answers.load == some(:empty_tank))
    :weight => "What does it weigh, with its load?"
    :brakes => "How did its brakes do in the test?"
    :destination => "Where is it going?"
    :number => "What's its number?"
  }
}

table follow_up_prompt(follow_up: FollowUp, is_empty_tank: Bool) -> Str {
  :explodes  | true  => "Was its last load explosive?"
  :explodes  | false => "Could any of it explode?"
  :unwashed  | _     => "Is there residue from its last load?"
  :burns     | true  => "Was its last load flammable?"
  :burns     | false => "Does any of it catch fire easily?"
  :poisons   | true  => "Was its last load poisonous?"
  :poisons   | false => "Is any of it poisonous?"
  :is_food   | _     => "Is any of it food or drink?"
  :has_motor | _     => "Does the cooling run on a diesel motor?"
  :has_stove | _     => "Is there a heater burning for the animals?"
  :slides    | _     => "Could the load slide off the end?"
}

// Why the question is asked.
pub table reason(question: Question) -> Str {
  :load                  => "Answer a few questions, and I'll try it in every gap of the train above."
  :follow_up(:explodes)  => "Explosives need two wagons between them and the engine, fuel, poison or a flame."
  :follow_up(:unwashed)  => "Until a tank is washed out, it's as dangerous as when it was full."
  :follow_up(:burns)     => "A flammable load can't ride next to the engine or a flame."
  :follow_up(:poisons)   => "Poison can't ride next to the engine, food or animals."
  :follow_up(:is_food)   => "Food can't ride next to poison."
  :follow_up(:has_motor) => "A running motor counts as a flame, so it keeps away from fuel and explosives."
  :follow_up(:has_stove) => "A heater counts as a flame, so it keeps away from fuel and explosives."
  :follow_up(:slides)    => "A load that isn't chained can't ride next to animals or dangerous goods."
  :weight                => "The engine can only haul so much up to High Tor, and a light wagon can't have too much behind it."
  :brakes                => "The last wagon needs brakes, and the descent to Saltmarsh needs plenty of them."
  :destination           => "Wagons come off at every stop, so its neighbors may change on the way."
  :number                => "No two wagons in the yard may share one."
}

// What the waybill calls the question.
pub fn topic(question: Question) -> Str {
  match question {
    :load => "Load"
    :follow_up(follow_up) => follow_up.topic
    :weight => "Weight"
    :brakes => "Brakes"
    :destination => "Going to"
    :number => "Number"
  }
}

// The answer as the waybill shows it, or none if there isn't one yet.
pub fn entry(question: Question, answers: Answers) -> Text? {
  match question {
    :load => (try answers.load).title
    :follow_up(follow_up) => (try answers.replies.get(follow_up)).title
    :weight => wording.weight(try answers.tonnes)
    :brakes => (try answers.brakes).title
    :destination => (try answers.stop).title
    :number => "{try answers.number}"
  }
}
