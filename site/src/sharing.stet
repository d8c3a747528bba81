// A link carries a whole score and its tempo, so sharing needs no server.
import browser
import icons { Icon }
import router
import widgets/toasts
import ./editor
import ./notation
import ./playback
import ./tempo { Tempo }

// The latest link that the browser wouldn't copy, until its notice is closed.
var refused: Text? = none

pub view ShareButton() {
  <button class="ghost" aria-label="Copy link" on.click={copy_link()}>
    <Icon name={icons.link}/><span class="wordy">"Copy link"</span>
  </button>
  <div class="announcer" aria-live="polite">
    if @refused is some(link) { <RefusedLink link={link}/> }
  </div>
}

view RefusedLink(link: Str) {
  <div class="notice">
    <p>"This browser wouldn't copy the link, so here it is:"</p>
    <button class="ghost icon small" aria-label="Dismiss the link" on.click={@refused = none}>
      "×"
    </button>
    <p
      id="link"
      class="address"
      role="group"
      aria-label="Link"
      tabindex="0"
      on.focus={select_link()}
    >
      {link}
    </p>
  </div>
}

// The keyboard has no other way to select it.
fn select_link() {
  if document.get_element_by_id("link") is some(link)
      and document.get_selection() is some(selection) {
    selection.select_all_children(link)
  }
}

action copy_link() {
  skip if running

  address = window.location.origin + window.location.pathname
  link = "{address}?score={notation.write(editor.score)}&tempo={playback.ticks_a_second}"
  if await Clipboard.write(link) {
    toasts.show("Copied a link to this score.", kind: :success)
  } else {
    @refused = link
  }
}

task open_link {
  written = router.query("score") else return

  // The tempo comes last, so a link that still has one hasn't lost any of its score.
  if notation.read(written) is some(score) and shared_tempo() is some(shared) {
    if score != editor.score {
      editor.open_link(score)
      toasts.show("Opened a shared score. Your own are kept under Rhythms.")
    }

    playback.set_tempo(shared)
  } else {
    toasts.show("That link doesn't hold a whole score.", kind: :error)
  }

  // Otherwise a reload would open the link again, over whatever has been done since.
  if Href.on_this_site(window.location.pathname) is some(own) { router.replace(own) }
}

fn shared_tempo() -> Tempo? { Tempo.of(try (try router.query("tempo")).to_int()) }
