// The team. Each rabbit faces right, with its feet at the origin.

// `lean` runs from 0, with the mallet up, to 1, with it on the dough.
pub view Pounder(lean: F64, is_dozing: Bool) {
  swing = if is_dozing { -152.0 } else { -72.0 + 61.0 * lean }

  <g class="rabbit">
    <Feet/>
    <g transform="translate({(lean * 8.0 - 8.0).to_fixed(1)} {(lean * 3.0).to_fixed(1)})">
      <Body/>
      <g transform="translate(10 -92) rotate({swing.to_fixed(1)})"><Mallet/></g>
      <g transform="translate({(lean * 8.0 - 12.0).to_fixed(1)} -122) rotate({(lean * 16.0 - 8.0).to_fixed(1)})">
        <Head ears={-14.0 - 34.0 * lean} is_dozing={is_dozing}/>
      </g>
    </g>
  </g>
}

// This has the arm that holds it, which is at the origin.
view Mallet() {
  <rect class="handle" x="8" y="-4" width="122" height="8" rx="4"/>
  <rect class="wood mallet" x="116" y="-24" width="30" height="58" rx="7"/>
  <rect class="handle" x="116" y="-15" width="30" height="4"/>
  <rect class="handle" x="116" y="20" width="30" height="4"/>
  <circle class="fur" cx="50" r="8"/>
  <path class="sleeve" d="M-6 0H20"/>
  <circle class="fur" cx="35" r="9"/>
}

// `reach` runs from 0, with the hand drawn back, to 1, with it on the dough.
pub view Turner(reach: F64, is_dozing: Bool) {
  // The hand goes up over the rim, and not through it.
  x = 40.0 + 66.0 * reach
  y = -84.0 - 52.0 * reach - 70.0 * reach * (1.0 - reach)

  <g class="rabbit">
    <Feet/>
    <g transform="rotate({(reach * 12.0).to_fixed(1)})">
      <Body/>
      <g transform="translate(0 -120)"><Head ears={-62.0} is_dozing={is_dozing}/></g>
    </g>
    <g transform="translate({(reach * 18.0).to_fixed(1)} 0)">
      <path class="arm" d="M12 -80L{(x - reach * 18.0).to_fixed(1)} {y.to_fixed(1)}"/>
      <path class="sleeve" d="M6 -78l14 -4"/>
    </g>
    <ellipse class="fur hand" cx={x.to_fixed(1)} cy={y.to_fixed(1)} rx="13" ry="10"/>
  </g>
}

// `shout` is 1 at the start of a call, and falls to 0.
pub view Caller(shout: F64, is_dozing: Bool) {
  <g class="rabbit" transform="translate(0 {(-50.0 * shout * (1.0 - shout)).to_fixed(1)})">
    <Feet/>
    <Body/>
    <g transform="translate(0 -120) rotate({(-16.0 * shout).to_fixed(1)})">
      <Head ears={-10.0} is_dozing={is_dozing}/>
      if shout > 0.0 {
        <ellipse class="ink" cx="21" cy="15" rx="6" ry={(2.0 + 6.0 * shout).to_fixed(1)}/>
      }
    </g>
    <g transform="translate(12 -80) rotate({(10.0 - 50.0 * shout).to_fixed(1)})">
      <path class="handle-line" d="M24 0L56 -18"/>
      <circle class="fan" cx="68" cy="-25" r="22"/>
      <circle class="sun" cx="68" cy="-25" r="9"/>
      <path class="sleeve" d="M-4 0H14"/>
      <circle class="fur" cx="27" r="9"/>
    </g>
  </g>
}

view Feet() {
  <ellipse class="shadow" cx="4" rx="48" ry="7"/>
  <ellipse class="fur" cx="-12" cy="-7" rx="20" ry="8"/>
  <ellipse class="fur" cx="22" cy="-7" rx="20" ry="8"/>
}

view Body() {
  <circle class="fur" cx="-37" cy="-28" r="12"/>
  <ellipse class="fur" cy="-36" rx="33" ry="29"/>
  <path class="coat" d="M-20 -102Q0 -110 22 -102Q36 -70 37 -32Q0 -22 -36 -32Q-35 -70 -20 -102Z"/>
  <path class="trim" d="M12 -102Q24 -70 20 -31M-34 -50Q0 -41 35 -50"/>
}

view Head(ears: F64, is_dozing: Bool) {
  for i, spread in [-16.0, 8.0] key i {
    <g transform="translate({spread * 0.6} -18) rotate({(ears + spread).to_fixed(1)})">
      <ellipse class="fur" cy="-28" rx="10" ry="32"/>
      <ellipse class="blush" cy="-30" rx="4.5" ry="21"/>
    </g>
  }
  <ellipse class="fur" cx="2" rx="32" ry="27"/>
  <path class="band" d="M-28 -9Q0 -21 28 -15M-28 -9l-12 -6M-28 -9l-11 8"/>
  <circle class="blush" cx="3" cy="11" r="6"/>
  <ellipse class="sun" cx="31" cy="5" rx="3.5" ry="2.8"/>
  if is_dozing {
    <path class="lid" d="M9 0q5 5 11 0"/>
  } else {
    <circle class="ink" cx="15" r="3.6"/>
  }
}
