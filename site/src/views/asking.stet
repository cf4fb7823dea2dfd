// One question of the interview, with the ways to answer it.
import icons { Icon }
import ../drafting
import ../prompts
import ../refusals
import ../rules/holders { Whose }
import ../rules/interview { Answer, Answers }
import ../rules/line { Stop }
import ../rules/numbers { max_number }
import ../rules/questions { FollowUp, Load, Question, Reply }
import ../rules/wagon { Brakes, Tonnes, max_tonnes, min_tonnes }
import ../shift
import ../wording
import ./wagon_art { WagonArt }
import ./weight_slider { WeightSlider }

// This asks about the late wagon, or about one in a draft. Both can be on the page at once, so the
// caller gives each its own ids.
pub view Asking(
  question: Question,
  answers: Answers,
  number: Int?,
  whose: Whose,
  prompt_id: HtmlName,
  hint_id: HtmlName,
  on.answer: Answer,
  on.reopen: Question?,
) {
  live all = answers.questions()
  live position = @all.find(question) else 0
  live is_late = whose is :late(_)

  <section class="sheet asking">
    <p class="eyebrow">
      if question is :follow_up(_) { "Follow-up" } else { {prompts.topic(question)} }
    </p>
    <h2 id={prompt_id} class="prompt" tabindex="-1">
      {prompts.prompt(question, answers, @is_late)}
    </h2>
    if @is_late or question != :load { <p class="muted">{prompts.reason(question)}</p> }
    match question {
      :load => <Loads chosen={answers.load} on.answer={on.answer(value)}/>
      // Each follow-up gets new buttons, so the second half of a double click isn't taken as a
      // reply.
      :follow_up(follow_up) => <Replies
        key={follow_up}
        follow_up={follow_up}
        chosen={answers.replies.get(follow_up)}
        on.answer={on.answer(value)}
      />
      :weight => <Weighbridge
        answers={answers}
        hint="weight-{hint_id}"
        on.answer={on.answer(value)}
      />
      :brakes => <BrakeTest chosen={answers.brakes} on.answer={on.answer(value)}/>
      :destination => <Destinations chosen={answers.stop} on.answer={on.answer(value)}/>
      :number => <Numbering
        current={number}
        whose={whose}
        hint="number-{hint_id}"
        on.answer={on.answer(value)}
      />
    }
    if @position > 0 or (question == :number and number is not none) {
      <button class="ghost back" on.click={on.reopen(@all.get(@position - 1))}>
        <Icon name={icons.arrow_left}/>"Back"
      </button>
    }
  </section>
}

view Choice(title: Str, hint: Str, is_chosen: Bool, children: view(), on.choose) {
  <button
    class="plain choice"
    aria-label={title}
    aria-description={hint}
    aria-pressed={is_chosen}
    on.click={on.choose()}
  >
    children()
    <b>{title}</b>
    <small>{hint}</small>
  </button>
}

view Loads(chosen: Load?, on.answer: Answer) {
  <div class="choices four">
    for load in Load.all {
      <Choice
        title={load.title}
        hint={load.examples}
        is_chosen={chosen == load}
        on.choose={on.answer(:load(load))}
      >
        <span class="picture" style.width="{load.kind.metres * 5}px">
          <WagonArt kind={load.kind}/>
        </span>
      </Choice>
    }
  </div>
}

table reply_hint(reply: Reply) -> Str {
  :yes    => "Take precautions"
  :no     => "I've checked"
  :unsure => "Counts as yes"
}

table reply_icon(reply: Reply) -> icons.Drawing {
  :yes    => icons.check
  :no     => icons.x
  :unsure => icons.circle_question_mark
}

view Replies(follow_up: FollowUp, chosen: Reply?, on.answer: Answer) {
  <div class="choices">
    for reply in Reply.all {
      <Choice
        title={reply.title}
        hint={reply_hint(reply)}
        is_chosen={chosen == reply}
        on.choose={on.answer(:reply(follow_up, reply))}
      >
        <Icon name={reply_icon(reply)}/>
      </Choice>
    }
  </div>
}

view Weighbridge(answers: Answers, hint: HtmlName, on.answer: Answer) {
  var typed = answers.tonnes.map(given => wording.figure(given)) else ""
  live tonnes = questions.read_tonnes(@typed)

  // A field that's still waiting for its first weight isn't a mistake.
  live is_waiting = @typed.is_empty() and answers.tonnes is none
  live is_invalid = @tonnes is none and not @is_waiting

  <form class="weighbridge" on.submit={on.answer(:weight(@tonnes else return))}>
    <label>
      "Weight in tonnes"
      <input
        inputmode="decimal"
        autocomplete="off"
        aria-invalid={@is_invalid}
        aria-describedby={hint}
        value={edit @typed}
      />
    </label>
    <WeightSlider typed={edit @typed}/>
    <button class="primary" disabled={@tonnes is none}>"Next"</button>
    <p id={hint} role="status" class={if @is_invalid { "danger" } else { "muted" }}>
      if @is_invalid {
        "Enter a weight from {min_tonnes} to {max_tonnes} t, with at most three decimal places."
      } else if @is_waiting and answers.load is some(load) {
        "A wagon like this usually weighs about {wording.weight(load.usual_tonnes)}."
      } else {
        "Part of a tonne counts, to the kilogram."
      }
    </p>
  </form>
}

table brakes_hint(brakes: Brakes) -> Str {
  :working => "They hold all its weight"
  :weak    => "They hold half of it"
  :cut_out => "They hold nothing"
}

table brakes_icon(brakes: Brakes) -> icons.Drawing {
  :working => icons.disc
  :weak    => icons.contrast
  :cut_out => icons.ban
}

view BrakeTest(chosen: Brakes?, on.answer: Answer) {
  <div class="choices">
    for brakes in Brakes.all {
      <Choice
        title={brakes.title}
        hint={brakes_hint(brakes)}
        is_chosen={chosen == brakes}
        on.choose={on.answer(:brakes(brakes))}
      >
        <Icon name={brakes_icon(brakes)}/>
      </Choice>
    }
  </div>
}

view Destinations(chosen: Stop?, on.answer: Answer) {
  <div class="choices four">
    for stop in Stop.all {
      <Choice
        title={stop.title}
        hint="Past {stop.terrain}"
        is_chosen={chosen == stop}
        on.choose={on.answer(:destination(stop))}
      >
        <span class="roundel to-{stop.name}">{stop.title[..1]}</span>
      </Choice>
    }
  </div>
}

view Numbering(current: Int?, whose: Whose, hint: HtmlName, on.answer: Answer) {
  var typed = current.map(number => "{number}") else ""
  live number = numbers.read(@typed)
  live refusal: Text? = match @number {
    none if @typed.is_empty() and current is none => none
    none => "Enter a number from 1 to {max_number}."
    some(number) => holders.holder_of(number, whose, shift.yard, drafting.current)
      .map(place => refusals.taken(number, place))
  }

  <form
    class="numbering"
    on.submit={if @refusal is none { on.answer(:number(@number else return)) }}
  >
    <label>
      "Wagon number"
      <input
        inputmode="numeric"
        autocomplete="off"
        aria-invalid={@refusal is not none}
        aria-describedby={hint}
        value={edit @typed}
      />
    </label>
    <button class="primary" disabled={@number is none or @refusal is not none}>"Next"</button>
    <p id={hint} role="status" class={if @refusal is none { "muted" } else { "danger" }}>
      {@refusal else "It can be from 1 to {max_number}."}
    </p>
  </form>
}
