// A link carries a whole score and its tempo, so sharing needs no server.
import browser
import icons { Icon }
import router
import widgets/toasts
import ./editor
import ./notation
import ./playback
import ./tempo { Tempo }

pub view ShareButton() {
  <button class="ghost" aria-label="Copy link" on.click={copy_link()}>
    <Icon name={icons.link}/><span class="wordy">"Copy link"</span>
  </button>
}

action copy_link() {
  skip if running

  address = window.location.origin + window.location.pathname
  link = "{address}?score={notation.write(editor.score)}&tempo={playback.ticks_a_second}"
  if await Clipboard.write(link) {
    toasts.show("Copied a link to this score.", kind: :success)
  } else {
    toasts.show("This browser wouldn't copy the link, so here it is: {link}", duration: 0s)
  }
}

task open_link {
  written = router.query("score") else return

  // The tempo comes last, so a link that still has one hasn't lost any of its score.
  if notation.read(written) is some(score) and shared_tempo() is some(shared) {
    if score != editor.score {
      editor.open_link(score)
      toasts.show("Opened a shared score. Your own are kept under Rhythms.")
    }

    playback.set_tempo(shared)
  } else {
    toasts.show("That link doesn't hold a whole score.", kind: :error)
  }

  // Otherwise a reload would open the link again, over whatever has been done since.
  if Href.on_this_site(window.location.pathname) is some(own) { router.replace(own) }
}

fn shared_tempo() -> Tempo? { Tempo.of(try (try router.query("tempo")).to_int()) }
