// The dialog in which one of a draft's wagons is added or corrected, by the questions that a late
// one is asked.
import icons { Icon }
import widgets/dialog
import ../drafting { Form }
import ../rules/placement { Placement, Spacers, max_spacers }
import ../rules/wagon { Wagon }
import ../wording
import ./asking { Asking }
import ./waybill { Waybill }

pub view WagonForm(form: Form, wagons: [Wagon]) {
  // This is kept here so that it outlasts a change to the waybill.
  var place = Placement { gap: wagons.size }

  live title = if form.subject is some(subject) {
    "Correct {wording.name(subject)}"
  } else {
    "Add a wagon"
  }

  live number = form.docket.answers.number

  <dialog.AlertDialog class="wagon-form" aria-label={@title} on.close={drafting.close_form()}>
    <header>
      <h2>{@title}</h2>
      <button class="ghost icon" aria-label="Close without saving" on.click={drafting.close_form()}>
        <Icon name={icons.x}/>
      </button>
    </header>
    <div class="desk">
      if drafting.question is some(question) {
        <Asking
          question={question}
          answers={form.docket.answers}
          number={@number}
          whose={:drafted(copy form.subject)}
          prompt_id="form-prompt"
          hint_id="form-hint"
          on.answer={drafting.record(value)}
          on.reopen={drafting.reopen(value)}
        />
      } else if @number is some(number) and form.docket.wagon(number) is some(described) {
        if form.subject is some(subject) {
          <Correcting subject={subject} corrected={described}/>
        } else {
          <Adding added={described} wagons={wagons} place={edit @place}/>
        }
      }
      if @number is some(number) {
        <Waybill
          docket={form.docket}
          number={number}
          asked={drafting.question}
          on.reopen={drafting.reopen(value)}
        />
      }
    </div>
  </dialog.AlertDialog>
}

view Correcting(subject: Wagon, corrected: Wagon) {
  <section class="sheet stack">
    <h2 id="form-prompt" tabindex="-1">"{wording.description(corrected)}."</h2>
    <p class="muted">"Change any line of its waybill, and press Done to put that in the draft."</p>
    <footer class="row">
      <button class="primary" on.click={drafting.correct(subject, corrected)}>"Done"</button>
    </footer>
  </section>
}

view Adding(added: Wagon, wagons: [Wagon], edit place: Placement) {
  <form class="sheet stack" on.submit={drafting.add(added, @place)}>
    <h2 id="form-prompt" tabindex="-1">"{wording.description(added)}."</h2>
    <label>
      "Where it stands"
      <select value={edit @place.gap}>
        for gap in 0..=wagons.size {
          <option value={gap}>
            "Gap {wording.gap_number(gap)}, {wording.position(wagons, gap)}"
          </option>
        }
      </select>
    </label>
    <div class="spacers">
      <SpacerCount
        label="Spacers ahead"
        most={max_spacers - @place.behind}
        count={edit @place.ahead}
      />
      <SpacerCount
        label="Spacers behind"
        most={max_spacers - @place.ahead}
        count={edit @place.behind}
      />
    </div>
    <p class="muted">
      "It may have come with up to {max_spacers} spacers in all, which use none on hand."
    </p>
    <footer class="row"><button class="primary">"Add it"</button></footer>
  </form>
}

view SpacerCount(label: Str, most: Int, edit count: Spacers) {
  <label>
    {label}
    <select value={edit @count}>
      for choice in 0..=most { <option value={choice}>"{choice}"</option> }
    </select>
  </label>
}
