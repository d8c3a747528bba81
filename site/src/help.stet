// The dialog that explains the page.
import widgets/dialog
import widgets/shortcuts
import ./actions { Kind }
import ./board { KindIcon }
import ./commands

pub view Help(on.close) {
  <dialog.Dialog class="help stack" aria-label="How it works" on.close={on.close()}>
    <h2 tabindex="-1" autofocus>"How it works"</h2>
    <p>
      "Mochi is steamed rice, pounded until it's smooth. Between blows of the mallet, someone reaches in to turn the dough. You never say when anything happens. You say what waits for what, and the page finds the shortest cycle that keeps every wait."
    </p>
    <h3>"Actions"</h3>
    <p>
      "The cards happen from left to right, and then start again. The mortar takes one thing at a time, so a hand is never under a mallet."
    </p>
    <ul class="kinds">
      for kind in Kind.all {
        <li class="kind-{kind.name}">
          <KindIcon kind={kind}/>
          <span><strong>"{kind.label}. "</strong> {kind.description()}</span>
        </li>
      }
    </ul>
    <h3>"Waits"</h3>
    <p>
      "A wait counts whole ticks from one landing to another: 4+ is at least four, 2–3 is two or three, and =5 is exactly five. Arcs below the cards reach into the next cycle."
    </p>
    <p>
      "The gold chain is what keeps the team from going faster. Its dotted links are the team's own limits. If loosening it gains nothing, then another chain is just as tight, and that one lights up. A red chain is a contradiction."
    </p>
    <h3>"Keys"</h3>
    <shortcuts.Sheet commands={commands.all}/>
    <footer><button class="primary" on.click={on.close()}>"Got it"</button></footer>
  </dialog.Dialog>
}
