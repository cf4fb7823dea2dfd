// Late wagons whose papers are already filled in, for someone who wants to see a verdict at once.
import ../desk
import ../rules/docket { Docket }
import ../rules/interview { Answers }
import ../rules/line { Stop }
import ../rules/questions { FollowUp, Load, Reply }
import ../rules/wagon { Brakes, Tonnes }
import ../wording
import ./wagon_art { WagonArt }

// `yes_to` is the one follow-up that's answered with yes.
table Arrival | title: Str | load: Load | yes_to: FollowUp? | tonnes: Tonnes | brakes: Brakes
    | stop: Stop {
  petrol     | "Petrol"           | :liquid | some(:burns)    | 55 | :working | :high_tor
  weedkiller | "Weedkiller"       | :liquid | some(:poisons)  | 38 | :working | :saltmarsh
  tools      | "Tools, no brakes" | :crates | none            | 40 | :cut_out | :cinder_cross
  charges    | "Blasting charges" | :crates | some(:explodes) | 30 | :working | :saltmarsh
  ore        | "Iron ore"         | :bulk   | none            | 78 | :working | :high_tor
}

fn Arrival.answers(self) -> Answers {
  replies = Map.of(
    questions.follow_ups_for(@load),
    follow_up => (follow_up, if @yes_to == follow_up { Reply.yes } else { Reply.no }),
  )
  Answers { load: @load, replies, tonnes: @tonnes, brakes: @brakes, stop: @stop }
}

pub view Arrivals() {
  <aside class="sheet">
    <h2 class="eyebrow">"Or try one of these"</h2>
    for arrival in Arrival.all {
      <button
        class="plain"
        aria-label={arrival.title}
        on.click={desk.start_interview(Docket { answers: arrival.answers() })}
      >
        <span class="picture to-{arrival.stop.name}"><WagonArt kind={arrival.load.kind}/></span>
        <span>
          <b>{arrival.title}</b>
          <small>"{wording.weight(arrival.tonnes)} for {arrival.stop.title}"</small>
        </span>
      </button>
    }
  </aside>
}
