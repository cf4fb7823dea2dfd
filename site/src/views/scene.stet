// The yard at dusk, with the chosen train on its track and a signal at each of its gaps.
import icons { Icon }
import page
import ../desk
import ../rules/inspection
import ../rules/planner { Trial }
import ../shift
import ../wording
import ./vehicles { Engine, Vehicle }

// The scale leaves this much room for the late wagon, so that it needn't change from gap to gap.
const spare_metres = 30

pub view Scene() {
  <section class="scene" aria-label="The train in the yard">
    <Backdrop/>
    <div class="viewport" id="viewport">
      <div class="train" style.--span={inspection.metres(shift.wagons) + spare_metres}>
        <Engine/>
        for at, wagon in shift.wagons key at {
          <Gap gap={at}/>
          <Vehicle wagon={wagon} is_tab_stop={true}/>
        }
        <Gap gap={shift.wagons.size}/>
      </div>
    </div>
  </section>
}

// A gap has no width until the late wagon is shown in it.
view Gap(gap: Size) {
  live newcomers = if desk.shown is some(trial) and trial.place.gap == gap {
    desk.shown_wagons[gap..=gap + trial.place.spacers()].list()
  } else {
    []
  }

  live is_refused = desk.shown is some(trial) and not trial.is_permitted()

  <div class="gap" style.--metres={@newcomers.sum(wagon => wagon.kind.metres)}>
    if not @newcomers.is_empty() {
      <div class="newcomers">
        for at, wagon in @newcomers key at {
          <Vehicle
            wagon={wagon}
            is_late={wagon.kind != :spacer}
            is_culprit={@is_refused}
            is_tab_stop={true}
          />
        }
      </div>
    }
    if desk.plan?.gaps.get(gap) is some(trial) {
      <Signal trial={trial}/>
    } else {
      <span class="signal" aria-hidden="true">
        <span class="lamp">"{wording.gap_number(gap)}"</span>
      </span>
    }
  </div>
}

view Signal(trial: Trial) {
  live number = wording.gap_number(trial.place.gap)
  live label = "Gap {@number}: {wording.outcome(trial)}"
  live is_shown = desk.shown?.place.gap == trial.place.gap

  // On a narrow screen the train scrolls, and the gap that's being shown is kept in sight.
  task come_into_view {
    run while @is_shown

    await sleep(450ms)
    signal = page.rect(".signal[aria-pressed=true]") else return
    train = page.rect(".scene .train") else return
    Window.scroll(
      "viewport",
      (signal.x - train.x).to_int_clamped(0, 10_000) - Window.size().0 / 2,
      0,
    )
  }

  <button
    class="plain signal"
    class.clear={trial.is_permitted() and trial.place.spacers() == 0}
    class.caution={trial.is_permitted() and trial.place.spacers() > 0}
    class.stop={not trial.is_permitted()}
    style.--order={@number}
    aria-label={@label}
    aria-pressed={@is_shown}
    data-tip={@label}
    on.click={desk.look_at(trial.place.gap)}
  >
    <span class="lamp">"{@number}"</span>
    <small>
      if desk.plan?.best == trial { <Icon name={icons.star}/> }
      if trial.breaches.first() is some(breach) {
        {breach.fault.rule.code}
      } else {
        "{trial.minutes} min"
      }
    </small>
  </button>
}

view Backdrop() {
  <svg
    class="backdrop"
    viewBox="0 0 1600 170"
    preserveAspectRatio="xMidYMax slice"
    aria-hidden="true"
  >
    <circle class="sun" cx="1060" cy="84" r="26"/>
    <path class="far" d="M0 170V104q120-44 250-22t230-14 220-26 240 52 250 16 210-42 200 8v94z"/>
    <path class="near" d="M0 170v-34q180-30 360-8t380-4 420 10 440-16v52z"/>
    // A water tower, a signal box and the yard's lamps.
    <path class="built" d="M232 58l28-14 28 14v34h-6l8 78h-5l-8-78h-34l-8 78h-5l8-78h-6z"/>
    <path class="built" d="M1330 170V92h-10l24-22h62l24 22h-10v78z"/>
    <path class="window" d="M1340 98h20v18h-20zM1365 98h20v18h-20zM1390 98h20v18h-20z"/>
    for x in [480, 880] {
      <path class="built" d="M{x} 170V36h22v4h-18v130z"/>
      <path class="beam" d="M{x + 16} 42h8l58 128h-124z"/>
      <circle class="window" cx={x + 20} cy="42" r="4"/>
    }
  </svg>
}
