// The strip under the track, which counts the train's wagons and the yard's spacers.
import icons { Icon }
import ../drafting
import ../rules/line { Stop }
import ../rules/placement { max_spacers }
import ../rules/trip
import ../rules/yard { Yard }
import ../shift

pub view Ledger(edit is_listing: Bool) {
  <div class="ledger dark">
    <b class="count">"{shift.wagons.size.with_noun("wagon", "wagons")} coupled"</b>
    <ul aria-label="Wagons for each stop">
      for stop in Stop.all {
        <li>
          <span class="roundel to-{stop.name}" aria-hidden="true">{stop.title[..1]}</span>
          <span>"{trip.set_down(shift.wagons, stop).size} for {stop.title}"</span>
        </li>
      }
    </ul>
    <button class="small" aria-expanded={@is_listing} on.click={@is_listing = not @is_listing}>
      "Wagon list"
    </button>
    <button id="correct" class="small" on.click={drafting.open()}>"Correct this train"</button>
    <SpacerSiding count={shift.yard.spacers}/>
    <button class="ghost small" disabled={shift.yard == Yard()} on.click={shift.start_new()}>
      <Icon name={icons.rotate_ccw}/>"New shift"
    </button>
  </div>
}

view SpacerSiding(count: Int) {
  <div class="siding" role="group" aria-label="Spacers">
    <button
      class="icon small"
      aria-label="One spacer fewer"
      disabled={count == 0}
      on.click={shift.adjust_spacers(:one_fewer)}
    >
      <Icon name={icons.minus}/>
    </button>
    <output>"{count.with_noun("spacer", "spacers")} on hand"</output>
    <button
      class="icon small"
      aria-label="One spacer more"
      disabled={count == max_spacers}
      on.click={shift.adjust_spacers(:one_more)}
    >
      <Icon name={icons.plus}/>
    </button>
  </div>
}
