// The answers so far about a late wagon, the question to ask next, and the wagon that they
// describe.
import json { Json }
import ./line { Stop }
import ./numbers { WagonNumber }
import ./papers { is_complete, must_ask, must_carry }
import ./questions { FollowUp, Load, Question, Reply }
import ./wagon { Brakes, Mark, Tonnes, Wagon, Weight, WholeTonnes }

pub data Answers {
  load: Load? = none,
  replies: Map<FollowUp, Reply> = Map(),
  tonnes: Tonnes? = none,
  brakes: Brakes? = none,
  stop: Stop? = none,
  // The interview doesn't ask for this, since a late wagon that has none gets the first free one.
  number: Int? = none,
}

pub Answers is Json {
  is_saved = true
  version = 2
  fn upgrade(take old: AnswersV1) -> Answers {
    AnswersV1 { load, replies, tonnes, brakes, stop } = take old
    Answers { load, replies, tonnes: tonnes.map(whole => Weight(whole)), brakes, stop }
  }
}

// A tab may still hold answers that were saved in whole tonnes.
data AnswersV1 {
  load: Load? = none,
  replies: Map<FollowUp, Reply> = Map(),
  tonnes: WholeTonnes? = none,
  brakes: Brakes? = none,
  stop: Stop? = none,
}

pub AnswersV1 is Json

pub type Answer =
  | load(Load)
  | reply(FollowUp, Reply)
  | weight(Tonnes)
  | brakes(Brakes)
  | destination(Stop)
  | number(WagonNumber)

pub fn Answers.record(edit self, answer: Answer) {
  spec before = old self

  // Each answer goes on its own line of the waybill, and no other line changes.
  claim @load == if answer is :load(load) { some(load) } else { before.load }
  claim @brakes == if answer is :brakes(brakes) { some(brakes) } else { before.brakes }
  claim @stop == if answer is :destination(stop) { some(stop) } else { before.stop }
  claim @number == if answer is :number(number) { some(Int(number)) } else { before.number }

  // The weight and each reply stand until they're changed, or the load is.
  claim @tonnes == match answer {
    :weight(tonnes) => some(tonnes)
    :load(load) if before.load != load => none
    else => before.tonnes
  }

  claim every follow_up: FollowUp {
    @replies.get(follow_up) == match answer {
      :reply(asked, reply) if asked == follow_up => some(reply)
      :load(load) if before.load != load => none
      else => before.replies.get(follow_up)
    }
  }

  // A wagon is only ever made with a weight that was given while it had its present load.
  claim every number: Int {
    if @wagon(number) is some(late) {
      @load == before.load and (answer == :weight(late.tonnes) or before.tonnes == late.tonnes)
    }
  }

  match answer {
    :load(load) => {
      // The replies and the weight were about another load, so they can't stand for this one.
      if @load != load {
        @replies.clear()
        @tonnes = none
      }

      @load = load
    }
    :reply(follow_up, reply) => @replies[follow_up] = reply
    :weight(tonnes) => @tonnes = tonnes
    :brakes(brakes) => @brakes = brakes
    :destination(stop) => @stop = stop
    :number(number) => @number = number
  }
}

// The follow-ups that apply, given the load and the replies so far.
pub fn Answers.follow_ups(self) -> List<FollowUp> {
  claim every follow_up: FollowUp { result.has(follow_up) == must_ask(self, follow_up) }

  load = @load else return []
  questions.follow_ups_for(load).filter(follow_up => not @makes_needless(follow_up))
}

// Only a definite reply spares a question. "Not sure" never does.
fn Answers.makes_needless(self, follow_up: FollowUp) -> Bool {
  match follow_up {
    :explodes | :burns | :poisons =>
      @load == some(:empty_tank) and @replies.get(:unwashed) == some(:no)
    // A van of crates may hold poison and food at once, but a tank or a hopper holds one thing.
    :is_food => @load != some(:crates) and @replies.get(:poisons) == some(:yes)
    else => false
  }
}

pub fn Answers.questions(self) -> List<Question> {
  follow_ups = @follow_ups().map(follow_up => Question.follow_up(follow_up))
  [Question.load] + follow_ups + [Question.weight, Question.brakes, Question.destination]
}

pub fn Answers.has(self, question: Question) -> Bool {
  match question {
    :load => @load is not none
    :follow_up(follow_up) => @replies.has(follow_up)
    :weight => @tonnes is not none
    :brakes => @brakes is not none
    :destination => @stop is not none
    :number => @number is not none
  }
}

pub fn Answers.next_question(self) -> Question? {
  claim (result is none) == is_complete(self)
  claim if result is some(:follow_up(asked)) { must_ask(self, asked) and not @replies.has(asked) }

  @questions().first_where(question => not @has(question))
}

// The marks that the answers so far give the wagon.
pub fn Answers.marks(self) -> List<Mark> {
  load = @load else return []
  Mark.all.filter(
    mark => questions.plain_mark(load) == mark
      or @follow_ups().any(
        follow_up => follow_up.mark == mark and @replies.get(follow_up) is some(:yes | :unsure)
      )
  )
}

// Returns none until every question that applies has been answered.
pub fn Answers.wagon(self, number: Int) -> Wagon? {
  claim (result is none) == (@next_question() is not none)
  claim (result is not none) == is_complete(self)

  // The wagon is the one that the foreman described.
  claim if result is some(late) {
    late.number == number
      and @load is some(load)
      and late.kind == papers.kind_for(load)
      and @tonnes == late.tonnes
      and @brakes == late.brakes
      and @stop == late.stop
  }

  claim every mark: Mark {
    if result is some(late) { late.marks.has(mark) == must_carry(self, mark) }
  }

  // A danger is only left off the wagon if someone has said that it isn't there.
  claim every follow_up in @follow_ups() {
    if result is some(late) and follow_up.mark is some(mark) {
      late.marks.has(mark) or @replies.get(follow_up) == some(:no)
    }
  }

  if @follow_ups().any(follow_up => not @replies.has(follow_up)) { return none }
  Wagon {
    number,
    kind: (try @load).kind,
    tonnes: try @tonnes,
    stop: try @stop,
    brakes: try @brakes,
    marks: @marks(),
  }
}

// What the interview must never do to a wagon, said without the help of its questions' tables.
pub proof fn hides_no_danger(answers: Answers, number: Int, late: Wagon) {
  spec denied = FollowUp.all.filter(follow_up => answers.replies.get(follow_up) == some(:no))

  require answers.wagon(number) == late

  // Whatever could be explosive counts as explosive, until someone says that it isn't.
  claim if late.kind is :van | :hopper | :tank | :empty_tank {
    late.marks.has(:explosive)
      or denied.has(:explodes)
      or (late.kind == :empty_tank and denied.has(:unwashed))
  }

  // A tank is never taken for harmless on a guess, whether it's full or has been drained.
  claim if late.kind is :tank | :empty_tank {
    (late.kind == :empty_tank and denied.has(:unwashed))
      or ((late.marks.has(:flammable) or denied.has(:burns))
        and (late.marks.has(:toxic) or denied.has(:poisons)))
  }

  // What might be eaten is kept from poison, unless it's poison itself.
  claim if late.kind is :van | :tank | :hopper and not denied.has(:is_food) {
    late.marks.has(:food) or late.marks.has(:toxic)
  }

  // A late wagon is never mistaken for a spacer, which the page doesn't name or number.
  claim late.kind != :spacer
}
