// The board shows the score as a row of cards, with an arc for each wait.
import icons { Icon }
import extra/sortable { Sortable }
import ./actions { Action, Kind }
import ./arcs { Arc }
import ./editor

pub view Board() {
  live chain = editor.desk.verdict.chain()
  live all_arcs = arcs.lay_out(editor.score, @chain)

  <div class="board-scroll">
    <div class="board" style.--count={editor.score.actions.size}>
      <Arcs shown={@all_arcs.filter(arc => not arc.is_below)} class="above"/>
      <Sortable
        class="cards"
        label="Actions in order"
        items={editor.score.actions}
        id={action => action}
        name={action => action.name()}
        flow={:across}
        on.move={editor.move_action(value.from.index, value.to.index)}
      >
        view row(action) { <Card action={action}/> }
      </Sortable>
      <Arcs shown={@all_arcs.filter(arc => arc.is_below)} class="below"/>
    </div>
  </div>
}

view Card(action: Action) {
  <button
    class="plain action kind-{action.kind.name}"
    aria-label={action.name()}
    aria-pressed={editor.selection == :action(action)}
    on.click={editor.select(:action(action))}
  >
    <KindIcon kind={action.kind}/>
    <strong>{action.name()}</strong>
    <small>
      if editor.desk.start_of(action) is some(start) { "tick {start}" } else { "tick ?" }
    </small>
  </button>
}

pub view KindIcon(kind: Kind) {
  match kind {
    :strike | :counter => <Icon name={icons.gavel}/>
    :pat => <Icon name={icons.hand}/>
    :splash => <Icon name={icons.droplets}/>
    :call => <Icon name={icons.megaphone}/>
  }
}

view Arcs(shown: List<Arc>, ...div) {
  <div class="arcs" style.--levels={shown.map(arc => arc.level + 1).max() else 0} ...>
    for arc in shown key (arc.subject, arc.from, arc.to) {
      <div
        class="arc"
        class.in-chain={arc.is_in_chain}
        class.selected={arc.subject is :wait(at) and editor.selection == :wait(at)}
        class.spacing={arc.subject is :spacing(_)}
        class.leftward={arc.to <= arc.from}
        class.loop={arc.to == arc.from}
        style.--left={arc.left()}
        style.--right={arc.right()}
        style.--level={arc.level}
      >
        <ArcLabel arc={arc}/>
      </div>
    }
  </div>
}

view ArcLabel(arc: Arc) {
  cycle = if arc.is_below { ", next cycle" } else { "" }

  match arc.subject {
    :wait(at) => <button
      class="plain arc-label"
      aria-label="Wait {editor.score.route(arc.from, arc.to)}{cycle}: {arc.label}"
      aria-pressed={editor.selection == :wait(at)}
      on.click={editor.select(:wait(at))}
    >
      {arc.label}
    </button>
    :spacing(_) => <span class="arc-label">{arc.label}</span>
  }
}
