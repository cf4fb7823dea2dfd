// The trip, leg by leg: who is still aboard, how near each limit the train is, and what it breaks.
import ../desk
import ../explaining
import ../rules/inspection
import ../rules/line { Stop }
import ../rules/rulebook { Rule }
import ../rules/trip
import ../rules/wagon { Wagon }
import ../wording
import ./vehicles { Engine, Vehicle }

pub view Journey() {
  live wagons = desk.shown_wagons

  <section class="sheet journey full-width">
    <h2>
      if desk.shown is some(trial) {
        "The trip, with wagon {desk.late_number} in gap {wording.gap_number(trial.place.gap)}"
      } else {
        "The trip, as the train stands"
      }
    </h2>
    <p class="muted">
      "Wagons come off at each stop and the rest close up, so every leg is checked afresh."
    </p>
    <div class="route" style.--span={inspection.metres(@wagons)}>
      <p class="halt">
        <span class="roundel" aria-hidden="true"></span>
        <span>
          <b>"{line.yard_title}. "</b>"{@wagons.size.with_noun("wagon leaves", "wagons leave")}."
        </span>
      </p>
      for stop in Stop.all {
        <Leg wagons={@wagons} leg={stop}/>
        <Halt wagons={@wagons} stop={stop}/>
      }
    </div>
  </section>
}

view Leg(wagons: [Wagon], leg: Stop) {
  live aboard = trip.aboard(wagons, leg)
  live breaches = trip.breaches_on(wagons, leg)

  <div class="leg leg-{leg.name}" class.broken={not @breaches.is_empty()}>
    <header>
      <h3>{wording.capitalized(leg.terrain)}</h3>
      <Gauges aboard={@aboard} leg={leg} broken={@breaches.map(breach => breach.fault.rule)}/>
    </header>
    <div
      class="viewport"
      tabindex="0"
      role="group"
      aria-label="The train from {leg.origin()} to {leg.title}"
    >
      <div class="track">
        <Engine/>
        for at, wagon in @aboard key at {
          <Vehicle
            wagon={wagon}
            is_late={
              desk.shown is not none and wagon.number == desk.late_number and wagon.kind != :spacer
            }
            is_culprit={@breaches.any(breach => breach.fault.culprits.has(at))}
          />
        }
      </div>
    </div>
    for breach in @breaches key breach.fault.rule {
      <p class="fault">
        <span class="rule-code">{breach.fault.rule.code}</span>
        <span>"{wording.capitalized(explaining.fault(breach.fault, @aboard, leg))}."</span>
      </p>
    }
  </div>
}

view Gauges(aboard: [Wagon], leg: Stop, broken: [Rule]) {
  live metres = inspection.metres(aboard)
  live tonnes = inspection.tonnes(aboard)
  live percent = inspection.braked_percent(aboard)

  <dl>
    <Gauge title="Length" value={@metres} limit={leg.max_metres} is_broken={broken.has(:length)}>
      "{@metres} of {leg.max_metres} m"
    </Gauge>
    <Gauge
      title="Weight"
      value={@tonnes.to_int(:up)}
      limit={leg.max_tonnes}
      is_broken={broken.has(:weight)}
    >
      "{wording.figure(@tonnes)} of {leg.max_tonnes} t"
    </Gauge>
    <Gauge
      title="Brakes"
      value={@percent}
      limit={leg.min_braked_percent}
      full={100}
      is_broken={broken.has(:brake_share)}
    >
      "{@percent}%, needs {leg.min_braked_percent}%"
    </Gauge>
  </dl>
}

// A bar with a notch at the limit. Unless it has a `full` value, it runs on a little past the
// notch.
view Gauge(
  title: Str,
  value: Int,
  limit: Int,
  is_broken: Bool,
  children: view(),
  full: Int? = none,
) {
  live scale = full else limit * 10 / 9

  <div
    class="gauge"
    class.over={is_broken}
    style.--filled="{min(100, 100 * value / @scale)}%"
    style.--limit="{100 * limit / @scale}%"
  >
    <dt>{title}</dt>
    <dd>children()</dd>
  </div>
}

view Halt(wagons: [Wagon], stop: Stop) {
  live leaving = trip.set_down(wagons, stop)
  live staying = trip.aboard(wagons, stop).size - @leaving.size

  <p class="halt">
    <span class="roundel to-{stop.name}" aria-hidden="true">{stop.title[..1]}</span>
    <span>
      <b>"{stop.title}. "</b>
      if @leaving.is_empty() {
        "None comes off"
      } else {
        "{@leaving.size.with_noun("comes", "come")} off ({@leaving.map(wording.short_name).join(", ")})"
      }
      if @staying > 0 {
        ", and {@staying.with_noun("goes", "go")} on."
      } else if wagons.size <= 1 {
        "."
      } else {
        ". All {wagons.size} are accounted for."
      }
    </span>
  </p>
}
