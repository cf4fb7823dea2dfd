// What the foreman is told once the interview is over: the verdict, or why there's none.
import icons { Icon }
import ../advising
import ../desk
import ../explaining
import ../orders
import ../refusals
import ../rules/advice
import ../rules/placement { Placement }
import ../rules/planner { Plan, Trial }
import ../rules/trip
import ../rules/wagon { Wagon }
import ../rules/yard { Hindrance }
import ../shift
import ../wording { gap_number }
import ./reason { Reason }

pub view Verdict() {
  match desk.holdup {
    none => <Planned/>
    some(:hindered(hindrance)) => <Hindered hindrance={hindrance}/>
    some(:draft_has_changes) => <DraftFirst/>
    // The next question is drawn in its place.
    some(:unanswered) => {}
  }
}

// This goes above the question or the verdict.
pub view HoldupWarning() {
  words = refusals.warning(desk.holdup else return) else return

  <p class="alert warning full-width" role="alert">{words}</p>
}

view Planned() {
  late = desk.late else return
  plan = desk.plan else return

  match desk.shown {
    none => <Waiting late={late} plan={plan}/>
    some(trial) if trial.is_permitted() => <Order
      late={late}
      trial={trial}
      best={plan.best else trial}
    />
    some(trial) => <Refusal late={late} trial={trial} plan={plan}/>
  }
}

view Hindered(hindrance: Hindrance) {
  <section class="sheet verdict stop">
    <p class="eyebrow">"Check the waybill"</p>
    <h2 id="prompt" tabindex="-1">"It can't be coupled or left waiting."</h2>
    <p class="remedy">{refusals.hindrance(hindrance, desk.late_number)}</p>
    <footer>
      if hindrance is :out_of_range | :taken(_) {
        <button class="primary" on.click={desk.reopen(:number)}>"Change its number"</button>
      }
    </footer>
  </section>
}

view DraftFirst() {
  <section class="sheet verdict caution">
    <p class="eyebrow">"No verdict yet"</p>
    <h2 id="prompt" tabindex="-1">"Save or cancel the draft first."</h2>
    <p class="remedy">{refusals.draft_has_changes(shift.departure)}</p>
    <footer><LeaveWaiting/></footer>
  </section>
}

view Order(late: Wagon, trial: Trial, best: Trial) {
  live number = gap_number(trial.place.gap)
  live has_spacers = trial.place.spacers() > 0
  live with_spacers: Text = if @has_spacers { ", with {wording.spacers(trial.place)}" } else { "" }

  <section class="sheet verdict" class.clear={not @has_spacers} class.caution={@has_spacers}>
    if trial == best {
      <p class="eyebrow">"Least shunting"</p>
      <h2 id="prompt" tabindex="-1">"Put it in gap {@number}{@with_spacers}."</h2>
    } else {
      <p class="eyebrow">{comparison(trial, best)}</p>
      <h2 id="prompt" tabindex="-1">"Gap {@number} works too{@with_spacers}."</h2>
    }
    if @has_spacers {
      <WhySpacers late={late} gap={trial.place.gap}/>
    } else {
      <p class="muted">"It needs no spacer, and the train keeps every rule on every leg."</p>
    }
    <ol class="steps">
      for at, step in orders.steps(shift.wagons, late, trial.place) key at {
        <li><span>{step.words}</span><span class="minutes">"{step.minutes} min"</span></li>
      }
    </ol>
    <p class="total">"{trial.minutes} minutes of shunting"</p>
    <footer>
      <button class="primary" on.click={desk.couple(trial.place)}>
        <Icon name={icons.link}/>"Couple it in gap {@number}"
      </button>
      if trial != best {
        <BackToVerdict label="Back to gap {gap_number(best.place.gap)}"/>
      }
      <LeaveWaiting/>
    </footer>
  </section>
}

fn comparison(trial: Trial, best: Trial) -> Text {
  extra = trial.minutes - best.minutes
  number = gap_number(best.place.gap)
  if extra == 0 { return "As quick as gap {number}" }
  "{extra.with_noun("minute", "minutes")} slower than gap {number}"
}

view WhySpacers(late: Wagon, gap: Size) {
  <p class="muted">"With no spacer, it would break the rulebook here:"</p>
  <Breaches late={late} place={Placement { gap }}/>
}

view Refusal(late: Wagon, trial: Trial, plan: Plan) {
  live gap = trial.place.gap

  <section class="sheet verdict stop">
    <p class="eyebrow">"Rejected"</p>
    <h2 id="prompt" tabindex="-1">"It can't go in gap {gap_number(@gap)}."</h2>
    <p class="muted">"That's {wording.position(shift.wagons, @gap)}."</p>
    <Breaches late={late} place={trial.place}/>
    if advice.nearest_miss(shift.wagons, late, @gap, shift.yard.spacers) is some(miss) {
      <p class="muted">
        "The spacers on hand don't mend it. The nearest miss is {wording.spacers(miss.place)}:"
      </p>
      <Breaches late={late} place={miss.place}/>
    } else {
      <p class="muted">"There's no spacer on hand to try."</p>
    }
    <footer>
      <BackToVerdict
        label={
          if plan.best is some(best) {
            "Back to gap {gap_number(best.place.gap)}"
          } else {
            "Back to why it must wait"
          }
        }
      />
      <LeaveWaiting/>
    </footer>
  </section>
}

view BackToVerdict(label: Str) {
  <button on.click={desk.show_gap(none)}><Icon name={icons.arrow_left}/>{label}</button>
}

view LeaveWaiting() {
  <button on.click={desk.leave_waiting()}><Icon name={icons.clock}/>"Leave it waiting"</button>
}

view Breaches(late: Wagon, place: Placement) {
  live after = placement.insert(shift.wagons, late, place)

  <ul class="reasons">
    for at, breach in advice.first_of_each_rule(trip.breaches(@after)) key at {
      <Reason rule={breach.fault.rule} words={explaining.breach(breach, @after)}/>
    }
  </ul>
}

view Waiting(late: Wagon, plan: Plan) {
  live others = advice.trains_with_room(shift.yard, late)

  <section class="sheet verdict stop">
    <p class="eyebrow">"No gap is permitted"</p>
    <h2 id="prompt" tabindex="-1">"It must wait. The {shift.departure.time} can't take it."</h2>
    <ul class="reasons">
      for obstacle in advice.obstacles(plan) key obstacle.rule {
        <Reason rule={obstacle.rule} words={advising.obstacle(obstacle, plan, shift.wagons, late)}/>
      }
    </ul>
    if advising.hidden_limit(shift.wagons, late, shift.yard.spacers) is some(words) {
      <p class="hidden-limit">{words}</p>
    }
    <p class="remedy">{advising.remedy(shift.yard, shift.departure, late)}</p>
    <footer>
      for other in @others {
        <button on.click={desk.try_train(other)}>
          "Try the {other.time} {other.title}"<Icon name={icons.arrow_right}/>
        </button>
      }
      <LeaveWaiting/>
    </footer>
  </section>
}
