// The dialog in which one of a draft's wagons is corrected, by the questions that a late one is
// asked.
import icons { Icon }
import widgets/dialog
import ../drafting { Form }
import ../rules/wagon { Wagon }
import ../wording
import ./asking { Asking }
import ./waybill { Waybill }

pub view WagonForm(form: Form) {
  live title = if form.subject is some(subject) { "Correct {wording.name(subject)}" } else { "" }
  live number = form.docket.answers.number

  <dialog.AlertDialog class="wagon-form" aria-label={@title} on.close={drafting.close_form()}>
    <header>
      <h2>{@title}</h2>
      <button class="ghost icon" aria-label="Close without saving" on.click={drafting.close_form()}>
        <Icon name={icons.x}/>
      </button>
    </header>
    <div class="desk">
      if drafting.question is some(question) {
        <Asking
          question={question}
          answers={form.docket.answers}
          number={@number}
          holder_of={drafting.holder_of}
          is_late={false}
          on.answer={drafting.record(value)}
          on.reopen={drafting.reopen(value)}
        />
      } else if @number is some(number) and form.docket.wagon(number) is some(described) {
        if form.subject is some(subject) { <Correcting subject={subject} corrected={described}/> }
      }
      if @number is some(number) {
        <Waybill
          docket={form.docket}
          number={number}
          asked={drafting.question}
          on.reopen={drafting.reopen(value)}
        />
      }
    </div>
  </dialog.AlertDialog>
}

view Correcting(subject: Wagon, corrected: Wagon) {
  <section class="sheet stack">
    <h2 id="form-prompt" tabindex="-1">"{wording.description(corrected)}."</h2>
    <p class="muted">"Change any line of its waybill, and press Done to put that in the draft."</p>
    <footer class="row">
      <button class="primary" on.click={drafting.correct(subject, corrected)}>"Done"</button>
    </footer>
  </section>
}
