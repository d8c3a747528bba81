// The one notice of overruns. It lies over the stage, and when that's scrolled away, over whatever
// else is neither a card nor the chain.
import page { Rect }
import ./overruns { Overrun }

// In pixels. The first height holds a few overruns, and the second just one.
const ample_height = 150.0
const least_height = 72.0

var shown = List<Overrun>()

pub fn show(overruns: List<Overrun>) { @shown = overruns }

pub view OverrunNotice(is_covered: Bool) {
  <div class="announcer" aria-live="polite">
    if not @shown.is_empty() { <Notice is_covered={is_covered}/> }
  </div>
}

view Notice(is_covered: Bool) {
  var room = find_room()
  var has_pointer = false
  var has_focus = false

  task keep_clear {
    loop {
      _ = await Window.next_frame()
      @room = find_room()
    }
  }

  task fade {
    run while not (is_covered or @has_pointer or @has_focus)
    restart on @shown

    await sleep(5s)
    @shown = []
  }

  box = @room else return

  <div
    class="room"
    style.left="{box.x}px"
    style.top="{box.y}px"
    style.width="{box.width}px"
    style.height="{box.height}px"
  >
    <div
      class="notice"
      data-kind="warning"
      on.pointerenter={@has_pointer = true}
      on.pointerleave={@has_pointer = false}
      on.focusin={@has_focus = true}
      on.focusout={@has_focus = false}
    >
      <div class="scroller" role="group" aria-label="Overruns" tabindex="0">
        <ul>
          for overrun in @shown key overrun { <li>{overrun.notice()}</li> }
        </ul>
      </div>
      <button class="ghost icon small" aria-label="Dismiss the overruns" on.click={@shown = []}>
        "×"
      </button>
    </div>
  </div>
}

// The first clear band of the stage's column that's ample, or else the tallest. It's always high
// enough to read, even in a window that's too small to have such a band.
fn find_room() -> Rect? {
  (stage, chain) = (try page.rect(".stage"), try page.rect(".verdict"))
  (board, cards) = (try page.rect(".board, .bare"), try page.rect(".cards, .bare"))
  floor = F64(Window.size().1)
  is_chain_beside = chain.x >= stage.x + stage.width
  bands = [
    (stage.y, stage.y + stage.height),
    (0.0, board.y),
    (0.0, cards.y),
    (chain.y + chain.height, floor),
    (cards.y + cards.height, if is_chain_beside { floor } else { chain.y }),
  ].map(((top, bottom)) => {
    y = max(top, 0.0)
    Rect { ..stage, y, height: min(bottom, floor) - y }
  })

  band = try bands.max_by(band => min(band.height, ample_height))
  Rect { ..band, y: min(band.y, floor - least_height), height: max(band.height, least_height) }
}
