// The yard at dusk, with the chosen train on its track.
import ../desk
import ../rules/inspection
import ./vehicles { Engine, Vehicle }

pub view Scene() {
  <section class="scene" aria-label="The train in the yard">
    <Backdrop/>
    <div class="viewport">
      <div class="train" style.--span={inspection.metres(desk.wagons)}>
        <Engine/>
        for at, wagon in desk.wagons key at { <Vehicle wagon={wagon}/> }
      </div>
    </div>
  </section>
}

view Backdrop() {
  <svg
    class="backdrop"
    viewBox="0 0 1600 170"
    preserveAspectRatio="xMidYMax slice"
    aria-hidden="true"
  >
    <circle class="sun" cx="1060" cy="84" r="26"/>
    <path class="far" d="M0 170V104q120-44 250-22t230-14 220-26 240 52 250 16 210-42 200 8v94z"/>
    <path class="near" d="M0 170v-34q180-30 360-8t380-4 420 10 440-16v52z"/>
    // A water tower, a signal box and the yard's lamps.
    <path class="built" d="M232 58l28-14 28 14v34h-6l8 78h-5l-8-78h-34l-8 78h-5l8-78h-6z"/>
    <path class="built" d="M1330 170V92h-10l24-22h62l24 22h-10v78z"/>
    <path class="window" d="M1340 98h20v18h-20zM1365 98h20v18h-20zM1390 98h20v18h-20z"/>
    for x in [480, 880] {
      <path class="built" d="M{x} 170V36h22v4h-18v130z"/>
      <path class="beam" d="M{x + 16} 42h8l58 128h-124z"/>
      <circle class="window" cx={x + 20} cy="42" r="4"/>
    }
  </svg>
}
