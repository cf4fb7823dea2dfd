// The late wagon's papers, which fill in as the interview goes on. Any line can be changed.
import icons { Icon }
import ../desk
import ../prompts
import ../rules/docket { Docket }
import ../rules/questions { Question }
import ./vehicles { Placards }
import ./wagon_art { WagonArt }

pub view Waybill() {
  <aside class="sheet waybill" aria-label="Waybill">
    <header>
      <h2 class="eyebrow">"Waybill · wagon {desk.late_number}"</h2>
      <button
        class="ghost icon small renumber"
        aria-label="Number: {desk.late_number}. Change"
        on.click={desk.reopen(:number)}
      >
        <Icon name={icons.pencil}/>
      </button>
      <button class="link" on.click={desk.start_interview(Docket {})}>"Start over"</button>
    </header>
    <Portrait docket={desk.late_docket}/>
    <ul>
      for at, question in desk.answers.questions() key at { <Line question={question}/> }
    </ul>
  </aside>
}

view Portrait(docket: Docket) {
  answers = docket.answers
  load = answers.load else return

  <div class="portrait to-{answers.stop?.name else "nowhere"}">
    <div style.width="{load.kind.metres * 8}px">
      <Placards marks={docket.marks()} brakes={answers.brakes else :working}/>
      <WagonArt kind={load.kind} lettering="{desk.late_number}"/>
    </div>
  </div>
}

view Line(question: Question) {
  live topic = prompts.topic(question)

  <li class.follow-up={question is :follow_up(_)} class.current={desk.question == question}>
    <span>{@topic}</span>
    if prompts.entry(question, desk.answers) is some(entry) {
      <button class="plain" aria-label="{@topic}: {entry}. Change" on.click={desk.reopen(question)}>
        {entry}<Icon name={icons.pencil}/>
      </button>
    }
  </li>
}
