// The one notice of overruns. It lies over the stage, and when that's scrolled away, over whatever
// else is neither a card nor the chain.
import page { Rect }
import ./overrun_queue { OverrunQueue }
import ./overruns { Overrun }
import ./performance { Cycle }

// In pixels. The first height holds a few overruns, and the second just one.
const ample_height = 150.0
const least_height = 72.0

var coming = OverrunQueue()
var shown = List<Overrun>()

// Call this for each cycle as it's booked, with the one before it.
pub fn watch_change(earlier: Cycle, later: Cycle) {
  @coming.add_change(overruns.between(earlier, later))
}

// Call this on every frame.
pub fn show_ended(tick: Int) { @shown = @coming.advance(tick) else return }

// No wait reaches across a stop, so those that haven't ended never run over.
pub fn forget_coming() { @coming = OverrunQueue() }

pub view OverrunNotice(is_covered: Bool) {
  <div class="announcer" aria-live="polite">
    if not @shown.is_empty() { <Notice is_covered={is_covered}/> }
  </div>
}

view Notice(is_covered: Bool) {
  var room = find_room()
  var has_pointer = false
  var has_focus = false

  task keep_clear {
    loop {
      _ = await Window.next_frame()
      @room = find_room()
    }
  }

  task fade {
    run while not (is_covered or @has_pointer or @has_focus)
    restart on @shown

    await sleep(5s)
    @shown = []
  }

  box = @room else return

  <div
    class="room"
    style.left="{box.x}px"
    style.top="{box.y}px"
    style.width="{box.width}px"
    style.height="{box.height}px"
  >
    <div
      class="notice"
      data-kind="warning"
      on.pointerenter={@has_pointer = true}
      on.pointerleave={@has_pointer = false}
      on.focusin={@has_focus = true}
      on.focusout={@has_focus = false}
    >
      <div class="scroller" role="group" aria-label="Overruns" tabindex="0">
        <ul>
          for overrun in @shown key overrun { <li>{overrun.notice()}</li> }
        </ul>
      </div>
      <button class="ghost icon small" aria-label="Dismiss the overruns" on.click={@shown = []}>
        "×"
      </button>
    </div>
  </div>
}

// A part of the stage's column, in pixels down from the window's top.
data Band { top: F64, bottom: F64 }

fn Band.height(self) -> F64 { @bottom - @top }

// The first clear band that's ample, or else the tallest. It's always high enough to read, even in
// a window that's too small to have such a band.
fn find_room() -> Rect? {
  (stage, chain) = (try page.rect(".stage"), try page.rect(".verdict"))
  (board, cards) = (try page.rect(".board, .bare"), try page.rect(".cards, .bare"))
  window_bottom = F64(Window.size().1)
  is_chain_beside = chain.x >= stage.x + stage.width

  over_the_stage = Band { top: stage.y, bottom: stage.y + stage.height }
  above_the_arcs = Band { top: 0.0, bottom: board.y }
  above_the_cards = Band { top: 0.0, bottom: cards.y }
  below_the_chain = Band { top: chain.y + chain.height, bottom: window_bottom }
  below_the_cards = Band {
    top: cards.y + cards.height,
    bottom: if is_chain_beside { window_bottom } else { chain.y },
  }

  best = try [over_the_stage, above_the_arcs, above_the_cards, below_the_chain, below_the_cards]
    .map(band => Band { top: max(band.top, 0.0), bottom: min(band.bottom, window_bottom) })
    .max_by(band => min(band.height(), ample_height))
  Rect {
    ..stage,
    y: min(best.top, window_bottom - least_height),
    height: max(best.height(), least_height),
  }
}
