// One question of the interview, with the ways to answer it.
import icons { Icon }
import ../desk
import ../explaining
import ../prompts
import ../rules/interview { Answer }
import ../rules/line { Stop }
import ../rules/numbers { max_number }
import ../rules/questions { FollowUp, Load, Question, Reply }
import ../rules/wagon { Brakes, Tonnes, max_tonnes, min_tonnes }
import ../wording
import ./wagon_art { WagonArt }

pub view Asking(question: Question) {
  live all = desk.answers.questions()
  live position = @all.find(question) else 0

  <section class="sheet asking">
    <p class="eyebrow">
      if question is :follow_up(_) { "Follow-up" } else { {prompts.topic(question)} }
    </p>
    <h2 id="prompt" tabindex="-1">{prompts.prompt(question, desk.answers)}</h2>
    <p class="muted">{prompts.reason(question)}</p>
    match question {
      :load => <Loads/>
      // Each follow-up gets new buttons, so the second half of a double click isn't taken as a
      // reply.
      :follow_up(follow_up) => <Replies key={follow_up} follow_up={follow_up}/>
      :weight => <Weighbridge/>
      :brakes => <BrakeTest/>
      :destination => <Destinations/>
      :number => <Numbering/>
    }
    if @position > 0 or question == :number {
      <button class="ghost back" on.click={desk.reopen(@all.get(@position - 1))}>
        <Icon name={icons.arrow_left}/>"Back"
      </button>
    }
  </section>
}

view Choice(title: Str, hint: Str, answer: Answer, is_chosen: Bool, children: view()) {
  <button
    class="plain choice"
    aria-label={title}
    aria-description={hint}
    aria-pressed={is_chosen}
    on.click={desk.record(answer)}
  >
    children()
    <b>{title}</b>
    <small>{hint}</small>
  </button>
}

view Loads() {
  <div class="choices four">
    for load in Load.all {
      <Choice
        title={load.title}
        hint={load.examples}
        answer={:load(load)}
        is_chosen={desk.answers.load == load}
      >
        <span class="picture" style.width="{load.kind.metres * 5}px">
          <WagonArt kind={load.kind}/>
        </span>
      </Choice>
    }
  </div>
}

table reply_hint(reply: Reply) -> Str {
  :yes    => "Take precautions"
  :no     => "I've checked"
  :unsure => "Counts as yes"
}

table reply_icon(reply: Reply) -> icons.Drawing {
  :yes    => icons.check
  :no     => icons.x
  :unsure => icons.circle_question_mark
}

view Replies(follow_up: FollowUp) {
  <div class="choices">
    for reply in Reply.all {
      <Choice
        title={reply.title}
        hint={reply_hint(reply)}
        answer={:reply(follow_up, reply)}
        is_chosen={desk.answers.replies.get(follow_up) == reply}
      >
        <Icon name={reply_icon(reply)}/>
      </Choice>
    }
  </div>
}

view Weighbridge() {
  var typed = desk.answers.tonnes.map(given => wording.figure(given)) else ""
  live tonnes = questions.read_tonnes(@typed)

  // A field that's still waiting for its first weight isn't a mistake.
  live is_waiting = @typed.is_empty() and desk.answers.tonnes is none
  live is_invalid = @tonnes is none and not @is_waiting

  // The slider appears where the last question's buttons were. Stet drops the second half of a
  // double click or tap, but by then it would have moved the slider.
  var is_settling = true
  task settle {
    await sleep(500ms)
    @is_settling = false
  }

  <form class="weighbridge" on.submit={desk.record(:weight(@tonnes else return))}>
    <label>
      "Weight in tonnes"
      <input
        inputmode="decimal"
        autocomplete="off"
        aria-invalid={@is_invalid}
        aria-describedby="weight-hint"
        value={edit @typed}
      />
    </label>
    <input
      type="range"
      aria-label="Weight slider"
      min={min_tonnes}
      max={max_tonnes}
      value={@tonnes?.to_int(:half_up) else min_tonnes}
      class.settling={@is_settling}
      on.input={@typed = "{value}"}
    />
    <button class="primary" disabled={@tonnes is none}>"Next"</button>
    <p id="weight-hint" role="status" class={if @is_invalid { "danger" } else { "muted" }}>
      if @is_invalid {
        "Enter a weight from {min_tonnes} to {max_tonnes} t, with at most three decimal places."
      } else if @is_waiting and desk.answers.load is some(load) {
        "A wagon like this usually weighs about {wording.weight(load.usual_tonnes)}."
      } else {
        "Part of a tonne counts, to the kilogram."
      }
    </p>
  </form>
}

table brakes_hint(brakes: Brakes) -> Str {
  :working => "They hold all its weight"
  :weak    => "They hold half of it"
  :cut_out => "They hold nothing"
}

table brakes_icon(brakes: Brakes) -> icons.Drawing {
  :working => icons.disc
  :weak    => icons.contrast
  :cut_out => icons.ban
}

view BrakeTest() {
  <div class="choices">
    for brakes in Brakes.all {
      <Choice
        title={brakes.title}
        hint={brakes_hint(brakes)}
        answer={:brakes(brakes)}
        is_chosen={desk.answers.brakes == brakes}
      >
        <Icon name={brakes_icon(brakes)}/>
      </Choice>
    }
  </div>
}

view Destinations() {
  <div class="choices four">
    for stop in Stop.all {
      <Choice
        title={stop.title}
        hint="Past {stop.terrain}"
        answer={:destination(stop)}
        is_chosen={desk.answers.stop == stop}
      >
        <span class="roundel to-{stop.name}">{stop.title[..1]}</span>
      </Choice>
    }
  </div>
}

view Numbering() {
  var typed = "{desk.late_number}"
  live number = numbers.read(@typed)
  live refusal: Text? = match @number {
    none => "Enter a number from 1 to {max_number}."
    some(number) => desk.holder_of(number).map(place => explaining.taken(number, place))
  }

  <form class="numbering" on.submit={if @refusal is none { desk.record(:number(@number else return)) }}>
    <label>
      "Wagon number"
      <input
        inputmode="numeric"
        autocomplete="off"
        aria-invalid={@refusal is not none}
        aria-describedby="number-hint"
        value={edit @typed}
      />
    </label>
    <button class="primary" disabled={@refusal is not none}>"Next"</button>
    <p id="number-hint" role="status" class={if @refusal is none { "muted" } else { "danger" }}>
      {@refusal else "It can be from 1 to {max_number}."}
    </p>
  </form>
}
