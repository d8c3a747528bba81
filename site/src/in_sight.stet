// Scrolls the page and the board, to keep what the player is working on in sight.
import page
import ./board
import ./editor

// Its children are the board and the strip.
pub view KeptInSight(children: view()) {
  // To scroll under a drag would spoil its aim, so that waits for the drop.
  task follow_picks {
    run while not board.is_dragging_wait
    restart on editor.pick_count

    show_selection()
  }

  // An edit in the strip can move what's selected, or give the strip another row. A narrow window
  // may not have room for both, so it stays on the strip.
  task follow_edits {
    restart on editor.score

    if page.exists("#strip:focus-within") and is_window_wide() { show_selection() }
  }

  <div class="bench" on.focusin={show_focus()}>children()</div>
}

// Scrolls to what's selected, and in a wide window to its controls too.
action show_selection() {
  restart if running

  await next_draw()
  id = match editor.selection {
    :nothing => return
    :action(action) | :new_wait_from(action) => board.card_id(action)
    :wait(at) => board.wait_id(at)
  }

  if is_window_wide() { Window.scroll_into_view("strip") }
  Window.scroll_into_view(id)
}

// The browser may show only a part of the card or the number that the keyboard has reached. A press
// of the pointer mustn't scroll, or its click would miss.
fn show_focus() {
  reached = ".sortable-row:has(:focus-visible) .action, .arc-label:focus-visible"
  for (id, _) in Window.find(reached, "id") { Window.scroll_into_view(id) }
}

// In a wide window, the board and the strip together are never taller than it (in_sight.css).
fn is_window_wide() -> Bool { not Window.matches_media(narrow_query) }

// Only style.css says when a window is narrow, so its media query is read from there at build time.
const style_sheet: Str = embed "../style.css"
const narrow_query = marked_query(style_sheet) else panic("style.css has no query marked narrow")

fn marked_query(sheet: Str) -> Text? {
  (try sheet.cut_text("@media /* narrow */").1).cut('{').0.trim()
}
