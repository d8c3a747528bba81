// The picture of the team at work.
import ./actions { Kind, Player }
import ./editor
import ./playback
import ./pose
import ./rabbits { Caller, Pounder, Turner }

const blows_a_cake = 12

// Where each cake goes on the pile, from the bottom row up.
const pile = [
  (-27, 0), (-9, 0), (9, 0), (27, 0), (-18, -12), (0, -12), (18, -12), (-9, -24), (9, -24),
  (0, -36),
]

fn reach(player: Player) -> F64 { pose.reach(playback.cues, player, playback.position) }

fn echo(kind: Kind) -> pose.Echo? { pose.echo(playback.cues, kind, playback.position) }

// This is 1 as an action lands, and fades to 0.
fn force(kind: Kind) -> F64 { 1.0 - (echo(kind)?.progress else 1.0) }

fn is_dozing(player: Player) -> Bool {
  not editor.desk.rhythm.score.actions.any(action => action.kind.player == player)
    and not playback.cues.any(cue => cue.action.kind.player == player)
}

pub view Stage() {
  <svg
    class="stage"
    viewBox="0 20 640 310"
    role="img"
    aria-label="Rabbits pounding mochi under a full moon"
  >
    <Night/>
    <g class="kind-call" transform="translate(52 310) scale(0.62)">
      <Caller shout={force(:call)} is_dozing={is_dozing(:caller)}/>
    </g>
    <Mortar squash={max(max(force(:strike), force(:counter)), force(:pat) * 0.6)}/>
    <g class="kind-strike" transform="translate(168 296)">
      <Pounder lean={reach(:pounder)} is_dozing={is_dozing(:pounder)}/>
    </g>
    <g class="kind-counter" transform="translate(472 296) scale(-1 1)">
      <Pounder lean={reach(:second_pounder)} is_dozing={is_dozing(:second_pounder)}/>
    </g>
    <g class="kind-pat" transform="translate(412 318) scale(-0.78 0.78)">
      <Turner reach={reach(:turner)} is_dozing={is_dozing(:turner)}/>
    </g>
    <Bucket/>
    <Tray cakes={playback.blows_landed / blows_a_cake}/>
    for kind in [Kind.strike, :counter] {
      if echo(kind) is some(blow) { <Spray progress={blow.progress} class="flour"/> }
    }
    if echo(:splash) is some(splash) { <Spray progress={splash.progress} class="water"/> }
    if echo(:call) is some(call) { <Bubble word={call.action.shout().word}/> }
  </svg>
}

view Night() {
  <linearGradient id="sky" x2="0" y2="1">
    <stop stop-color="#1b2058"/>
    <stop offset="1" stop-color="#6a559c"/>
  </linearGradient>
  <rect y="20" width="640" height="260" fill="url(#sky)"/>
  for i in 0..40 {
    <circle
      class="star"
      cx={(i * i * 37 + i * 91) % 640}
      cy={26 + i * 53 % 170}
      r={0.6 + F64(i % 3) * 0.35}
    />
  }
  <circle class="halo" cx="320" cy="152" r="140"/>
  <circle class="halo" cx="320" cy="152" r="123"/>
  <circle class="moon" cx="320" cy="152" r="108"/>
  <circle class="crater" cx="278" cy="104" r="17"/>
  <circle class="crater" cx="366" cy="96" r="10"/>
  <circle class="crater" cx="382" cy="152" r="20"/>
  <path class="cloud" d="M20 84h90M56 100h100M500 70h96M540 86h120"/>
  <path class="hills" d="M0 236Q70 196 150 232T320 246T500 226L566 176h22L640 214V300H0Z"/>
  <path class="snow" d="M566 176h22l23 17l-15 -2l-7 8l-11 -8l-11 8l-7 -8l-18 3Z"/>
  <path class="ground" d="M0 270Q320 250 640 270V330H0Z"/>
}

view Mortar(squash: F64) {
  // The dough flattens at a blow, and wobbles back.
  wobble = squash * squash * ((1.0 - squash) * 9.0).cos()

  <g transform="translate(320 224)">
    <ellipse class="shade" cy="76" rx="70" ry="9"/>
    <path class="trunk" d="M-60 0Q-60 28 -44 42Q-54 56 -54 72Q0 86 54 72Q54 56 44 42Q60 28 60 0Z"/>
    <path class="rope" d="M-46 41Q0 54 46 41"/>
    <path class="paper" d="M-5 48h9l-3 8h6l-4 14l-7 -1l2 -8h-6Z"/>
    <ellipse class="rim" rx="60" ry="16"/>
    <ellipse class="hollow" rx="49" ry="11"/>
    <g transform="translate(0 8) scale({(1.0 + wobble * 0.2).to_fixed(2)} {(1.0 - wobble * 0.45).to_fixed(2)})">
      <path class="dough" d="M-39 -6C-39 -36 39 -36 39 -6C39 3 -39 3 -39 -6Z"/>
    </g>
  </g>
}

view Bucket() {
  <g transform="translate(352 298)">
    <path class="trunk" d="M-18 0L-15 22Q0 28 15 22L18 0Z"/>
    <ellipse class="rim" rx="18" ry="6"/>
    <ellipse class="water" rx="14" ry="4"/>
  </g>
}

view Tray(cakes: Int) {
  <g transform="translate(582 290)">
    <ellipse class="shade" cy="31" rx="46" ry="5"/>
    for i, (x, y) in pile[..min(cakes, pile.size)] key i {
      <ellipse
        class="cake"
        class.pink={i % 3 == 1}
        class.green={i % 3 == 2}
        cx={x}
        cy={y}
        rx="10"
        ry="8"
      />
    }
    <path class="trunk" d="M-38 10h76l3 21h-82Z"/>
    <rect class="rim" x="-45" y="5" width="90" height="7" rx="3"/>
    <text class="tally" y="26">{cakes.with_noun("cake", "cakes")}</text>
  </g>
}

// Drops that fly out of the mortar and fall.
view Spray(progress: F64, ...g) {
  <g opacity={(1.0 - progress * progress).to_fixed(2)} ...>
    for i in 0..9 {
      lift = 130.0 + F64(i * 7 % 5) * 22.0
      <circle
        cx={(320.0 + F64(i - 4) * (6.0 + 19.0 * progress)).to_fixed(1)}
        cy={(212.0 - lift * progress + 140.0 * progress * progress).to_fixed(1)}
        r={2.5 + F64(i % 3)}
      />
    }
  </g>
}

view Bubble(word: Str) {
  <g class="bubble" transform="translate(58 146)">
    <path d="M-34 -18h68a18 18 0 0 1 0 36h-8l-10 22l-2 -22h-48a18 18 0 0 1 0 -36Z"/>
    <text y="7">{word}</text>
  </g>
}
