// What the interview has to ask about a wagon, and what it has to conclude, as the claims read it.
// None of it runs, and it shares no function or table with the code that's proved against it.
import ./interview { Answers }
import ./questions { FollowUp, Load }
import ./wagon { Kind, Mark }

// Whether the foreman has to be asked this, given the load and the other replies.
pub spec fn must_ask(answers: Answers, follow_up: FollowUp) -> Bool {
  load = answers.load else return false
  match follow_up {
    :unwashed => load == :empty_tank
    :explodes | :burns | :poisons => may_hold_chemicals(answers)
    :is_food => may_hold_food(answers)
    :has_motor => load == :chilled
    :has_stove => load == :livestock
    :slides => load == :long
  }
}

pub spec fn is_complete(answers: Answers) -> Bool {
  answers.load is not none
    and answers.tonnes is not none
    and answers.brakes is not none
    and answers.stop is not none
    and every follow_up: FollowUp {
      if must_ask(answers, follow_up) { answers.replies.has(follow_up) }
    }
}

// Whether the wagon has to carry this mark. It does if its load could have it, until someone has
// said no.
pub spec fn must_carry(answers: Answers, mark: Mark) -> Bool {
  load = answers.load else return false
  match mark {
    :explosive => may_hold_chemicals(answers) and not is_denied(answers, :explodes)
    :flammable => may_hold_chemicals(answers) and not is_denied(answers, :burns)
    :toxic => may_hold_chemicals(answers) and not is_denied(answers, :poisons)
    :flame => (load == :chilled and not is_denied(answers, :has_motor))
      or (load == :livestock and not is_denied(answers, :has_stove))
    :shifting => load == :long and not is_denied(answers, :slides)
    :food => load == :chilled or (may_hold_food(answers) and not is_denied(answers, :is_food))
    :animals => load == :livestock
  }
}

pub spec fn kind_for(load: Load) -> Kind {
  match load {
    :crates => :van
    :liquid => :tank
    :chilled => :chilled
    :livestock => :livestock
    :bulk => :hopper
    :long => :flat
    :empty_van => :empty_van
    :empty_tank => :empty_tank
  }
}

// An empty tank counts as full until it's known to be washed.
spec fn may_hold_chemicals(answers: Answers) -> Bool {
  answers.load is some(:crates | :liquid | :bulk)
    or (answers.load is some(:empty_tank) and not is_denied(answers, :unwashed))
}

// A tank or a hopper holds one thing, which isn't food if it's known to be poison.
spec fn may_hold_food(answers: Answers) -> Bool {
  answers.load is some(:crates)
    or (answers.load is some(:liquid | :bulk) and answers.replies.get(:poisons) != some(:yes))
}

spec fn is_denied(answers: Answers, follow_up: FollowUp) -> Bool {
  answers.replies.get(follow_up) == some(:no)
}
