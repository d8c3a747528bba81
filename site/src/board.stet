// The board shows the score as a row of cards, with an arc for each wait.
import icons { Icon }
import ./actions { Action, Kind }
import ./arcs { Arc }
import ./editor

pub view Board() {
  live chain = editor.desk.verdict.chain()
  live all_arcs = arcs.lay_out(editor.score, @chain)

  <div class="board-scroll">
    <div class="board" style.--count={editor.score.actions.size}>
      <Arcs shown={@all_arcs.filter(arc => not arc.is_below)} class="above"/>
      <ul class="cards">
        for at, action in editor.score.actions key action {
          <li><Card action={action} at={at}/></li>
        }
      </ul>
      <Arcs shown={@all_arcs.filter(arc => arc.is_below)} class="below"/>
    </div>
  </div>
}

view Card(action: Action, at: Size) {
  desk = editor.desk

  <div class="action kind-{action.kind.name}">
    <KindIcon kind={action.kind}/>
    <strong>{action.name()}</strong>
    <small>
      if desk.is_solved() { "tick {desk.rhythm.timing.starts[at]}" } else { "tick ?" }
    </small>
  </div>
}

pub view KindIcon(kind: Kind) {
  match kind {
    :strike | :counter => <Icon name={icons.gavel}/>
    :pat => <Icon name={icons.hand}/>
    :splash => <Icon name={icons.droplets}/>
    :call => <Icon name={icons.megaphone}/>
  }
}

view Arcs(shown: List<Arc>, ...div) {
  <div class="arcs" style.--levels={shown.map(arc => arc.level + 1).max() else 0} ...>
    for arc in shown key (arc.subject, arc.from, arc.to) {
      <div
        class="arc"
        class.in-chain={arc.is_in_chain}
        class.spacing={arc.subject is :spacing(_)}
        class.leftward={arc.to <= arc.from}
        class.loop={arc.to == arc.from}
        style.--left={arc.left()}
        style.--right={arc.right()}
        style.--level={arc.level}
      >
        <span class="arc-label">{arc.label}</span>
      </div>
    }
  </div>
}
