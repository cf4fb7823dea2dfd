// A wagon's papers, which fill in as the interview goes on. Any line can be changed.
import icons { Icon }
import ../prompts
import ../rules/docket { Docket }
import ../rules/interview { Answers }
import ../rules/questions { Question }
import ./vehicles { Placards }
import ./wagon_art { WagonArt }

// `asked` is the question that's open, and the children go at the end of the header.
pub view Waybill(
  docket: Docket,
  number: Int,
  asked: Question?,
  on.reopen: Question,
  children: view() = view() {},
) {
  <aside class="sheet waybill" aria-label="Waybill">
    <header>
      <h2 class="eyebrow">"Waybill · wagon {number}"</h2>
      <button
        class="ghost icon small renumber"
        aria-label="Number: {number}. Change"
        on.click={on.reopen(:number)}
      >
        <Icon name={icons.pencil}/>
      </button>
      children()
    </header>
    <Portrait docket={docket} number={number}/>
    <ul>
      for at, question in docket.answers.questions() key at {
        <Line
          question={question}
          answers={docket.answers}
          is_asked={asked == question}
          on.reopen={on.reopen(question)}
        />
      }
    </ul>
  </aside>
}

view Portrait(docket: Docket, number: Int) {
  answers = docket.answers
  load = answers.load else return

  <div class="portrait to-{answers.stop?.name else "nowhere"}">
    <div style.width="{load.kind.metres * 8}px">
      <Placards marks={docket.marks()} brakes={answers.brakes else :working}/>
      <WagonArt kind={load.kind} lettering="{number}"/>
    </div>
  </div>
}

view Line(question: Question, answers: Answers, is_asked: Bool, on.reopen) {
  live topic = prompts.topic(question)

  <li class.follow-up={question is :follow_up(_)} class.current={is_asked}>
    <span>{@topic}</span>
    if prompts.entry(question, answers) is some(entry) {
      <button class="plain" aria-label="{@topic}: {entry}. Change" on.click={on.reopen()}>
        {entry}<Icon name={icons.pencil}/>
      </button>
    }
  </li>
}
