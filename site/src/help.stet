// The dialog that explains the page.
import widgets/dialog
import widgets/shortcuts
import ./actions { Kind }
import ./commands
import ./finder
import ./kind_icon { KindIcon }

pub view Help(on.close) {
  <dialog.Dialog class="help stack" aria-label="How it works" on.close={on.close()}>
    <h2 tabindex="-1" autofocus>"How it works"</h2>
    <p>
      "Mochi is steamed rice, pounded until it's smooth. Between blows of the mallet, someone reaches in to turn the dough. You never say when anything happens. You say what waits for what, and the page finds the shortest cycle that keeps every wait."
    </p>
    <h3>"Actions"</h3>
    <p>
      "The cards happen from left to right, and then start again. The mortar takes one thing at a time, so a hand is never under a mallet."
    </p>
    <ul class="kinds">
      for kind in Kind.all {
        <li class="kind-{kind.name}">
          <KindIcon kind={kind}/>
          <span><strong>"{kind.label}. "</strong> {kind.description()}</span>
        </li>
      }
    </ul>
    <p>
      "To give a card's job to another rabbit, select the card and pick a kind in the strip under the board. It's still the same card, with its place, its pin and its waits, and it takes the lowest number that's free for its new kind. The rhythm is worked out again, which may make or mend a contradiction, and Undo takes the change back."
    </p>
    <h3>"Waits"</h3>
    <p>
      "A wait counts whole ticks from one landing to another: 4+ is at least four, 2–3 is two or three, and =5 is exactly five. Arcs below the cards reach into the next cycle."
    </p>
    <p>
      "The gold chain is what keeps the team from going faster. Its dotted links are the team's own limits. If loosening it gains nothing, then another chain is just as tight, and that one lights up. A red chain is a contradiction."
    </p>
    <h3>"Pins and faster orders"</h3>
    <p>
      "“Find a faster order” searches the orders of your cards. During a contradiction it reads “Find an order that works”. Press a card's pin, and the search leaves that card in its place. You can still drag it, and its pin goes with it. Pins are saved and shared with the score, and never change what the team plays."
    </p>
    <p>
      "In an allowed order, every wait keeps its cards and its numbers. One for the next turn still is. One that skips a turn still does, so its cards keep their sides. One that looks back within its cycle keeps Next cycle clear, and its cards may swap sides."
    </p>
    <p>
      "With up to {finder.most_loose_cards} unpinned cards, the search runs to the end. It offers the shortest cycle, and of those, the order that takes the fewest drags. If orders still tie, the one that first has a card from further left wins. With more cards, it takes 10 seconds at most, and does at least as well as any one allowed drag. If it runs out of time or you stop it, it offers its best, and a better one may exist."
    </p>
    <p>
      "Nothing changes until you press “Use it”, and Undo takes that back. Any change to the score, even a pin, ends the search and withdraws its answer. In a puzzle the answer is only a hint: the cycle, and the number of drags."
    </p>
    <h3>"Keys"</h3>
    <shortcuts.Sheet commands={commands.all}/>
    <footer><button class="primary" on.click={on.close()}>"Got it"</button></footer>
  </dialog.Dialog>
}
