// A wagon or the engine as it stands on a track. Whatever draws the track sets `--metre`, the
// scale.
import icons { Icon }
import ../rules/rulebook
import ../rules/wagon { Brakes, Mark, Wagon }
import ../wording
import ./wagon_art { EngineArt, WagonArt }

pub view Engine() {
  <div class="vehicle" style.--metres={rulebook.engine_metres} role="img" aria-label="Engine">
    <EngineArt/>
  </div>
}

// A wagon's weight is only in its tooltip, so one picture of it has to be a stop for the Tab key.
pub view Vehicle(
  wagon: Wagon,
  is_late: Bool = false,
  is_culprit: Bool = false,
  is_tab_stop: Bool = false,
) {
  live description = wording.description(wagon)

  <div
    class="vehicle wagon to-{wagon.stop.name}"
    class.late={is_late}
    class.culprit={is_culprit}
    style.--metres={wagon.kind.metres}
    role="img"
    aria-label={@description}
    tabindex={if is_tab_stop { some(0) } else { none }}
    data-tip={@description}
  >
    <Placards marks={wagon.marks} brakes={wagon.brakes}/>
    <WagonArt kind={wagon.kind} lettering={wording.lettering(wagon)}/>
  </div>
}

pub view Placards(marks: [Mark], brakes: Brakes) {
  <span class="placards">
    for mark in marks { <Placard mark={mark}/> }
    <BrakePlacard brakes={brakes}/>
  </span>
}

pub view Placard(mark: Mark) {
  <span class="placard is-{mark.name}"><Icon name={icon_for(mark)}/></span>
}

pub view BrakePlacard(brakes: Brakes) {
  match brakes {
    :working => {}
    :weak => <span class="placard is-faulty"><Icon name={icons.contrast}/></span>
    :cut_out => <span class="placard is-faulty"><Icon name={icons.ban}/></span>
  }
}

table icon_for(mark: Mark) -> icons.Drawing {
  :explosive => icons.bomb
  :flammable => icons.fuel
  :toxic     => icons.skull
  :flame     => icons.flame
  :shifting  => icons.move_horizontal
  :food      => icons.apple
  :animals   => icons.paw_print
}
