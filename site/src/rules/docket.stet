// A wagon's papers while they're being filled in or corrected: the answers, and the marks that a
// wagon which is already on record came with.
import json { Json }
import ./entry { Entry }
import ./interview { Answer, Answers }
import ./papers { is_complete, must_carry }
import ./questions { FollowUp, Load, Reply }
import ./wagon { Mark, Wagon }

pub data Docket {
  answers: Answers = Answers {},
  // These stand in for the marks that the replies would give, until the load or a reply changes.
  kept_marks: List<Mark>? = none,
  // The wagon's entry on the waiting list, as it was when the wagon was placed.
  placed: Entry? = none,
}

// A tab may still hold a waybill that was saved as its answers alone.
pub Docket is Json {
  is_saved = true
  version = 3
  placed as "entry"
  fn upgrade(take old: Answers) -> Docket { Docket { answers: old } }
}

// The papers of a wagon that's on record. It doesn't keep its replies, so they're read back from
// its marks.
pub fn of(wagon: Wagon) -> Docket {
  // Left alone, they describe that very wagon, and nothing has to be asked again.
  claim if wagon.kind != :spacer { result.wagon(wagon.number) == wagon }
  claim result.answers.number == wagon.number

  // The replies account for each mark that such a load can have, so changing one loses no other.
  claim every mark: Mark {
    if wagon.marks.has(mark) and must_carry(unsure_of_all(result.answers), mark) {
      must_carry(result.answers, mark)
    }
  }

  var answers = Answers {
    load: Load.all.first_where(load => load.kind == wagon.kind),
    tonnes: wagon.tonnes,
    brakes: wagon.brakes,
    stop: wagon.stop,
    number: wagon.number,
  }

  // A question that's spared gets no reply, so that it's asked if a change brings it back.
  while answers.next_question() is some(:follow_up(asked)) {
    answers.replies[asked] = reply_for(asked, wagon)
  }

  Docket { answers, kept_marks: wagon.marks }
}

pub fn of_entry(placed: Entry) -> Docket { Docket { ..of(placed.wagon), placed } }

spec fn unsure_of_all(answers: Answers) -> Answers { Answers { load: answers.load } }

fn reply_for(follow_up: FollowUp, wagon: Wagon) -> Reply {
  // Only a residue can mark an empty tank.
  mark = follow_up.mark else return if wagon.marks.is_empty() { :no } else { :yes }
  if not wagon.marks.has(mark) { return :no }

  // A tank or a hopper that's known to hold poison isn't asked whether it holds food.
  if mark == :toxic and wagon.marks.has(:food) and wagon.kind != :van { :unsure } else { :yes }
}

pub fn Docket.record(edit self, answer: Answer) {
  spec before = old self
  claim @kept_marks == match answer {
    :load(load) if before.answers.load != load => none
    :reply(follow_up, reply) if before.answers.replies.get(follow_up) != reply => none
    else => before.kept_marks
  }

  claim @placed == before.placed

  // Nothing that was said of one load, or marked on it, is carried over to another.
  claim if answer is :load(load) and before.answers.load != load {
    @answers.replies.is_empty() and @answers.tonnes is none and @kept_marks is none
  }

  (load, replies) = (@answers.load, @answers.replies)
  @answers.record(answer)
  if @answers.load != load or @answers.replies != replies { @kept_marks = none }
}

pub fn Docket.marks(self) -> List<Mark> { @kept_marks else @answers.marks() }

// Returns none until every question that applies has been answered.
pub fn Docket.wagon(self, number: Int) -> Wagon? {
  claim (result is not none) == is_complete(@answers)
  claim if @kept_marks is none { result == @answers.wagon(number) }
  claim if @kept_marks is some(marks) and @answers.wagon(number) is some(described) {
    result == Wagon { ..described, marks }
  }

  Wagon { ..try @answers.wagon(number), marks: @marks() }
}
