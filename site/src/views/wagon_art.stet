// Side views of the rolling stock, at ten units to the meter. The paint comes from the style sheet.
import ../rules/rulebook
import ../rules/wagon { Kind }

pub view WagonArt(kind: Kind, lettering: Str = "") {
  live width = kind.metres * 10

  <svg viewBox="0 0 {@width} 100" aria-hidden="true">
    match kind {
      :van => <Van/>
      :empty_van => <Van is_open={true}/>
      :chilled => <ChilledVan/>
      :livestock => <StockWagon/>
      :tank => <Tank/>
      :empty_tank => <Tank is_drained={true}/>
      :hopper => <Hopper/>
      :flat => <Flat/>
      :spacer => <Spacer/>
    }
    <Frame width={@width}/>
    <Wheel x={28}/>
    <Wheel x={@width - 28}/>
    if not lettering.is_empty() {
      <rect class="plate" x={@width / 2 - 39} y="49" width="78" height="25" rx="4"/>
      <text x={@width / 2} y="68.5">{lettering}</text>
    }
  </svg>
}

pub view EngineArt() {
  live width = rulebook.engine_metres * 10

  <svg viewBox="0 0 {@width} 100" aria-hidden="true">
    <rect class="iron" x="44" y="17" width="12" height="16" rx="2"/>
    <path class="livery" d="M10 76V42q0-12 12-12h92V14q0-6 6-6h38q6 0 6 6v26h8v36z"/>
    <rect class="iron" x="109" y="4" width="60" height="8" rx="4"/>
    <path class="lit" d="M122 19h15v19h-15zM142 19h15v19h-15z"/>
    <path class="seam" d="M30 39v17M40 39v17M50 39v17M72 39v17M82 39v17M92 39v17"/>
    <rect class="cream" x="10" y="62" width="162" height="6"/>
    <circle class="lit" cx="10" cy="47" r="6"/>
    <Frame width={@width}/>
    for x in [32, 60, 120, 148] { <Wheel x={x}/> }
  </svg>
}

view Frame(width: Int) {
  <rect class="iron" x="0" y="78" width={width} height="3"/>
  <rect class="iron" x="6" y="75" width={width - 12} height="9" rx="2"/>
}

view Wheel(x: Int) {
  <circle class="wheel" cx={x} cy="89" r="9.5"/>
  <circle class="hub" cx={x} cy="89" r="3"/>
}

view Van(is_open: Bool = false) {
  <rect class="paint" x="8" y="18" width="124" height="58"/>
  <path class="seam" d="M24 18v58M116 18v58"/>
  <rect class={if is_open { "iron" } else { "shade" }} x="46" y="24" width="48" height="52"/>
  <path class="roof" d="M5 20q0-9 12-9h106q12 0 12 9z"/>
}

view ChilledVan() {
  <rect class="paint" x="8" y="13" width="144" height="63" rx="7"/>
  <rect class="cream" x="8" y="24" width="144" height="18"/>
  <path class="frost" d="M80 26v14M74 29.5l12 7M86 29.5l-12 7"/>
  <rect class="roof" x="18" y="6" width="34" height="8" rx="2"/>
}

view StockWagon() {
  <rect class="paint" x="8" y="18" width="124" height="58"/>
  <rect class="iron" x="13" y="24" width="114" height="23"/>
  for x in [33, 70, 107] {
    <ellipse class="cream" cx={x} cy="40" rx="13" ry="8"/>
    <circle class="roof" cx={x - 11} cy="34" r="5"/>
  }
  <path class="paint" d="M8 43h124v5H8zM49 20h5v30h-5zM86 20h5v30h-5z"/>
  <path class="roof" d="M5 20q0-9 12-9h106q12 0 12 9z"/>
}

view Tank(is_drained: Bool = false) {
  <rect class="roof" x="58" y="12" width="24" height="13" rx="3"/>
  <path class="iron" d="M24 64h18v13H24zM98 64h18v13H98z"/>
  <rect class="paint" x="8" y="21" width="124" height="51" rx="24"/>
  if is_drained {
    <rect class="shade" x="17" y="29" width="106" height="35" rx="17"/>
  } else {
    <rect class="shine" x="26" y="28" width="88" height="6" rx="3"/>
  }
  <path class="seam" d="M36 21v51M104 21v51"/>
}

view Hopper() {
  <path class="roof" d="M13 28q12-15 26-9q10-11 24-6q16-6 24 6q12-3 20 9z"/>
  <path class="paint" d="M7 26h106v26l-15 24H22L7 52z"/>
  <path class="seam" d="M7 33h106M33 33v43M60 33v43M87 33v43"/>
}

view Flat() {
  for y in [22, 35, 48] {
    <rect class="timber" x="14" y={y} width="162" height="12" rx="6"/>
  }
  <path class="paint" d="M7 60h176v16H7zM28 16h6v46h-6zM92 16h6v46h-6zM156 16h6v46h-6z"/>
}

view Spacer() {
  <rect class="warning-paint" x="8" y="54" width="94" height="22" rx="2"/>
  for x in [14, 36, 58, 80] { <path class="iron" d="M{x} 76l9-22h9l-9 22z"/> }
}
