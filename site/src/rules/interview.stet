// The answers so far about a late wagon, the question to ask next, and the wagon that they
// describe.
import json { Json }
import ./line { Stop }
import ./questions { FollowUp, Load, Question, Reply }
import ./wagon { Brakes, Mark, Tonnes, Wagon }

pub data Answers {
  load: Load? = none,
  replies: Map<FollowUp, Reply> = Map(),
  tonnes: Tonnes? = none,
  brakes: Brakes? = none,
  stop: Stop? = none,
}

pub Answers is Json

pub type Answer =
  | load(Load)
  | reply(FollowUp, Reply)
  | weight(Tonnes)
  | brakes(Brakes)
  | destination(Stop)

pub fn Answers.record(edit self, answer: Answer) {
  match answer {
    :load(load) => {
      // The replies were about another load, so they can't stand for this one.
      if @load != load { @replies.clear() }
      @load = load
    }
    :reply(follow_up, reply) => @replies[follow_up] = reply
    :weight(tonnes) => @tonnes = tonnes
    :brakes(brakes) => @brakes = brakes
    :destination(stop) => @stop = stop
  }
}

// The follow-ups that apply, given the load and the replies so far.
pub fn Answers.follow_ups(self) -> List<FollowUp> {
  load = @load else return []
  questions.follow_ups_for(load).filter(follow_up => not @makes_needless(follow_up))
}

// Only a definite reply spares a question. "Not sure" never does.
fn Answers.makes_needless(self, follow_up: FollowUp) -> Bool {
  match follow_up {
    :burns | :poisons => @load == some(:empty_tank) and @replies.get(:unwashed) == some(:no)
    // A van of crates may hold poison and food at once, but a tank or a hopper holds one thing.
    :is_food => @load != some(:crates) and @replies.get(:poisons) == some(:yes)
    else => false
  }
}

pub fn Answers.questions(self) -> List<Question> {
  follow_ups = @follow_ups().map(follow_up => Question.follow_up(follow_up))
  [Question.load] + follow_ups + [Question.weight, Question.brakes, Question.destination]
}

pub fn Answers.has(self, question: Question) -> Bool {
  match question {
    :load => @load is not none
    :follow_up(follow_up) => @replies.has(follow_up)
    :weight => @tonnes is not none
    :brakes => @brakes is not none
    :destination => @stop is not none
  }
}

pub fn Answers.next_question(self) -> Question? {
  @questions().first_where(question => not @has(question))
}

// The marks that the answers so far give the wagon.
pub fn Answers.marks(self) -> List<Mark> {
  load = @load else return []
  Mark.all.filter(
    mark => questions.plain_mark(load) == mark
      or @follow_ups().any(
        follow_up => follow_up.mark == mark and @replies.get(follow_up) is some(:yes | :unsure)
      )
  )
}

// Returns none until every question that applies has been answered.
pub fn Answers.wagon(self, number: Int) -> Wagon? {
  claim (result is none) == (@next_question() is not none)

  // A danger is only left off the wagon if someone has said that it isn't there.
  claim every follow_up in @follow_ups() {
    if result is some(late) and follow_up.mark is some(mark) {
      late.marks.has(mark) or @replies.get(follow_up) == some(:no)
    }
  }

  if @follow_ups().any(follow_up => not @replies.has(follow_up)) { return none }
  Wagon {
    number,
    kind: (try @load).kind,
    tonnes: try @tonnes,
    stop: try @stop,
    brakes: try @brakes,
    marks: @marks(),
  }
}
