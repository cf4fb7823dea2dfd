import icons { Icon }
import widgets/dialog
import widgets/tabs
import widgets/toasts
import widgets/tooltips
import ./desk
import ./drafting
import ./rules/docket { Docket }
import ./rules/timetable { Departure }
import ./rules/yard { Yard }
import ./shift
import ./views/arrivals { Arrivals }
import ./views/asking { Asking }
import ./views/draft_sheet { DraftReminder, DraftSheet }
import ./views/gap_list { GapList }
import ./views/journey { Journey }
import ./views/ledger { Ledger }
import ./views/rulebook_sheet { RulebookSheet }
import ./views/scene { Scene }
import ./views/verdict { HoldupWarning, Verdict }
import ./views/wagon_list { WagonList }
import ./views/waiting_list { WaitingList }
import ./views/waybill { Waybill }

// Undo only ever goes back to the very yard that its wagon was coupled into.
claim before Yard.restore(_, earlier, _) { Yard.couple_as_shown(shown: earlier) returned true }

// No wagon is coupled into a train that this tab is correcting.
claim before Yard.couple_as_shown(_, _, chosen, _, _, _) {
  drafting.is_correcting(chosen) returned false
}

// No wagon is struck off without a confirmation.
claim before Yard.strike_off(_, _) { dialog.confirm returned true }

view Page() {
  var is_listing = false

  <div>
    <Masthead/>
    <main>
      <tabs.Panel id="trains"><Scene/><Ledger is_listing={edit @is_listing}/></tabs.Panel>
      <div class="desk">
        if shift.is_yard_unreadable {
          <p class="alert danger full-width" role="alert">
            "The saved yard couldn't be read, so wagons may be missing from these trains."
          </p>
        }
        if @is_listing { <WagonList/> }
        if drafting.current is some(draft) {
          if draft.departure == shift.departure {
            <DraftSheet draft={draft}/>
          } else {
            <DraftReminder draft={draft}/>
          }
        }
        <LateWagon/>
        <WaitingList/>
        <Journey/>
        if desk.plan is some(plan) and desk.late is some(late) {
          <GapList plan={plan} late={late}/>
        }
      </div>
    </main>
    <dialog.ConfirmDialog/>
    <toasts.ToastList/>
    <tooltips.Tooltips/>
  </div>
}

// The question or the verdict, and beside it the waybill.
view LateWagon() {
  <HoldupWarning/>
  if desk.question is some(question) {
    <Asking
      question={question}
      answers={desk.answers}
      number={desk.late_number}
      whose={:late(desk.late_docket.placed)}
      prompt_id="prompt"
      hint_id="hint"
      on.answer={desk.record(value)}
      on.reopen={desk.reopen(value)}
    />
  } else {
    <Verdict/>
  }
  if desk.answers.load is none {
    <Arrivals/>
  } else {
    <Waybill
      docket={desk.late_docket}
      number={desk.late_number}
      asked={desk.question}
      on.reopen={desk.reopen(value)}
    >
      <button class="link" on.click={desk.start_interview(Docket {})}>"Start over"</button>
    </Waybill>
  }
}

view Masthead() {
  var is_rulebook_open = false

  <header class="masthead dark">
    <h1><Icon name={icons.train_track}/>"Where This Wagon Can Go"</h1>
    <tabs.Tabs
      id="trains"
      aria-label="Today's trains"
      items={Departure.all}
      selected={shift.departure}
      on.select={shift.choose_train(value)}
    >
      view label(departure) {
        <b>{departure.time}</b>
        <span class="wide-only">" {departure.title}"</span>
      }
    </tabs.Tabs>
    <button class="ghost" on.click={@is_rulebook_open = true}>
      <Icon name={icons.book_open}/>"Rulebook"
    </button>
  </header>
  if @is_rulebook_open { <RulebookSheet on.close={@is_rulebook_open = false}/> }
}
