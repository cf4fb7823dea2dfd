// The page's state: the yard, the train that the foreman is looking at, and the interview.
import storage
import ./rules/interview { Answer, Answers }
import ./rules/placement
import ./rules/planner { Trial }
import ./rules/questions { Question }
import ./rules/timetable { Departure }
import ./rules/wagon { Wagon }
import ./rules/yard { Yard }

// Every tab shares the yard, but each has an interview of its own, which outlasts a reload.
live saved_yard = storage.slot("yard", Yard(), on.outside_change: @picked_gap = none)
live saved_answers = storage.slot("answers", Answers {}, area: :session)

pub var departure = Departure.morning

// A question that has been answered, and that the foreman has gone back to.
var reopened: Question? = none

// The gap that the foreman has asked to see, in place of the best one.
var picked_gap: Size? = none

pub live yard = @saved_yard.value
pub live wagons: List<Wagon> = @yard.wagons(@departure)
pub live answers = @saved_answers.value
pub live question = if @reopened is not none { @reopened } else { @answers.next_question() }
pub live late_number = @yard.next_number()
pub live late = @answers.wagon(@late_number)

pub live plan = if @late is some(late) {
  some(planner.plan(@wagons, late, @yard.spacers))
} else {
  none
}

// The trial that the page is showing, and the train as that would leave it.
pub live shown: Trial? = if @picked_gap is some(gap) { @plan?.gaps.get(gap) } else { @plan?.best }

pub live shown_wagons = if @late is some(late) and @shown is some(trial) {
  placement.insert(@wagons, late, trial.place)
} else {
  @wagons
}

pub fn choose_train(chosen: Departure) {
  @departure = chosen
  @picked_gap = none
}

// With none, the page goes back to its own verdict.
pub fn pick_gap(gap: Size?) {
  @picked_gap = gap
  @reopened = none
}

// These two are for buttons away from the tabs and the signals, so they bring the verdict into
// view.
pub fn try_train(chosen: Departure) {
  choose_train(chosen)
  Window.focus("prompt")
}

pub fn show_gap(gap: Size?) {
  pick_gap(gap)
  Window.focus("prompt")
}

pub fn answer(given: Answer) {
  @saved_answers.change(it => it.record(given))
  ask(none)
}

pub fn reopen(earlier: Question) { ask(earlier) }

pub fn start_interview(known: Answers) {
  @saved_answers.set(known)
  ask(none)
}

// The control that was pressed is about to go, so the focus moves to whatever the page says next.
fn ask(earlier: Question?) {
  @reopened = earlier
  @picked_gap = none
  Window.focus("prompt")
}
