// The panel that lists the chain which limits the rhythm, or the one which makes it impossible.
import ./editor
import ./explain { Step }
import ./remedy

pub view VerdictPanel() {
  live passages = explain.passages(editor.desk)

  <section class="panel verdict" aria-label="Chain of waits" tabindex="0">
    <div role="status"><Headline/></div>
    for i, passage in @passages key i {
      <ol class="steps">
        for j, step in passage.steps key j { <StepRow step={step}/> }
      </ol>
      <p class="conclusion">{passage.conclusion}</p>
    }
  </section>
}

view Headline() {
  rhythm = editor.desk.rhythm

  if editor.score.actions.is_empty() {
    <h2>"Nothing to wait for"</h2>
    <p class="muted">"Add an action, and this will show what sets the pace."</p>
  } else if editor.desk.is_solved() {
    <h2>"Why {rhythm.timing.period} ticks, and no fewer?"</h2>
    <p class="muted">"This chain of waits runs all the way round the cycle."</p>
  } else {
    <h2>"These waits can't all hold"</h2>
    <p class="muted">
      if rhythm.score.actions.is_empty() {
        "The team has nothing to play until they're mended."
      } else {
        "Until they're mended, the team keeps its last rhythm, of {rhythm.timing.period} ticks."
      }
    </p>
  }
}

view StepRow(step: Step) {
  live suggestion = remedy.suggest(editor.score, editor.desk.verdict, step.cause)

  <li class.spacing={step.cause == :spacing}>
    <span class="amount">{step.amount}</span>
    <div>
      <span class="route">{step.route}</span>
      <small>
        {step.reason} if step.reaches_next_cycle { " (next cycle)" }
      </small>
    </div>
    if @suggestion is some(change) {
      verb = if editor.desk.is_solved() { "Try" } else { "Make it" }
      <button
        class="small"
        aria-label="{verb} {change.ticks} for {step.route}"
        on.click={editor.replace_wait(change.position, change.wait)}
      >
        "{verb} {change.ticks}"
      </button>
    }
  </li>
}
