// The strip lies under the board, and describes and edits whatever is selected.
import icons { Icon }
import unicode
import widgets/toasts
import ./actions { Action, Kind }
import ./editor
import ./kind_icon { KindIcon }
import ./score { Ticks, Wait, longest_wait }

pub view Strip() {
  <div id="strip" class="strip" tabindex="-1">
    match editor.selection {
      :nothing => <p class="hint">
        "Click a number to change that wait, or a card's arrow to add one. Drag cards to reorder them."
      </p>
      :new_wait_from(source) => {
        <p class="hint" role="status">"What has to wait for {source.name()}? Pick its card."</p>
        <button on.click={editor.select(:nothing)}>"Cancel"</button>
      }
      :action(action) => <ActionDetails action={action}/>
      :wait(at) => <WaitDetails key={at} at={at}/>
    }
  </div>
}

view ActionDetails(action: Action) {
  <h3>{action.name()}</h3>
  <p class="hint description">{action.kind.description()}</p>

  // These aren't radio buttons, since an arrow key would make an edit of each kind that it passed.
  <div class="segmented kinds" role="group" aria-label="Kind of {action.name()}">
    for kind in Kind.all {
      <button
        class="kind-{kind.name}"
        aria-pressed={kind == action.kind}
        on.click={editor.change_kind(action, kind)}
      >
        <KindIcon kind={kind}/>
        {kind.label}
      </button>
    }
  </div>
  <RemoveButton/>
}

view WaitDetails(at: Size) {
  wait = editor.score.waits.get(at) else return

  <h3>{editor.score.route(wait.from, wait.to)}</h3>
  <div class="setting">
    "At least"
    <Stepper
      name="minimum"
      ticks={wait.least}
      on.set={editor.replace_wait(at, Wait { ..wait, least: value })}
    />
  </div>
  <div class="setting">
    <label>
      <input
        type="checkbox"
        checked={wait.most is not none}
        on.change={editor.limit_wait(at, checked)}
      />
      "At most"
    </label>
    if wait.most is some(most) {
      <Stepper
        name="maximum"
        ticks={most}
        on.set={editor.replace_wait(at, Wait { ..wait, most: value })}
      />
    }
  </div>
  <label>
    <input
      type="checkbox"
      checked={wait.reaches_next_cycle}
      on.change={editor.replace_wait(at, Wait { ..wait, reaches_next_cycle: checked })}
    />
    "Next cycle"
  </label>
  <RemoveButton/>
}

view Stepper(name: Str, ticks: Ticks, on.set: Ticks) {
  fn step(change: Int) {
    if Ticks.of(ticks + change) is some(next) { on.set(next) }
  }

  // The field holds text, since one that holds a number refuses an entry without saying why.
  fn enter(typed: Str) {
    match read_ticks(typed) {
      some(entered) => on.set(entered)
      none => toasts.show("A {name} is from 0 to {longest_wait} whole ticks.")
    }
  }

  <div class="stepper">
    <button class="icon" aria-label="Lower the {name}" disabled={ticks == 0} on.click={step(-1)}>
      <Icon name={icons.minus}/>
    </button>
    <input
      inputmode="numeric"
      aria-label="The {name} in ticks"
      value="{ticks}"
      on.change={enter(value)}
    />
    <button
      class="icon"
      aria-label="Raise the {name}"
      disabled={ticks == longest_wait}
      on.click={step(1)}
    >
      <Icon name={icons.plus}/>
    </button>
  </div>
}

// The digits may be those of any script.
fn read_ticks(typed: Str) -> Ticks? {
  var plain = ""
  for char in unicode.trim(typed).chars {
    plain.add(if unicode.digit_value(char) is some(digit) { "{digit}" } else { "{char}" })
  }

  Ticks.of(try plain.to_int())
}

view RemoveButton() {
  <button class="ghost remove" on.click={editor.remove_selected()}>
    <Icon name={icons.trash_2}/>
    "Remove"
  </button>
}
