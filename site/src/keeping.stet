// How a score is kept in the browser. Only this file reads or writes what's stored for it.
//
// There's one save, which all the tabs share, and which every edit writes. saved.stet says what's
// in it. A browser has no lock on its storage, so tabs that save at the same moment write over each
// other. A link's score would then be gone for good, so each link that's opened also leaves a note
// under a key of its own. The save lists the notes that it has taken in, and the score of any other
// note becomes an earlier score, unless it's the one on the board.
import storage
import ./desk { Desk }
import ./notation
import ./recipes { Recipe }
import ./saved { LinkNote, Saved }
import ./score { Score }

// A note's key is this, a count and the score, as in "link/3/s1.p1_". Its value is empty.
// - The count of notes so far makes a new note of a score that's opened again.
// - Tabs that open links at the same moment have the same count, so the score has to be in the key.
//   As a value it would be written over. This way they share a key only if they share the score.
const note_prefix = "link/"

// `on.other_tab_saved` may also run during a write of this tab's, which finds the other's save.
pub helper keeper(on.other_tab_saved) {
  live slot = storage.slot(
    "score",
    Saved.first_visit(),
    from_text: saved.read,
    on.outside_change: on.other_tab_saved(),
  )

  var notes = read_notes()
  live other_tabs = storage.watch(note_prefix, on.outside_change: @notes = read_notes())

  pub live earlier_scores = with_links(@slot.value, @notes).earlier

  pub fn saved_desk() -> Desk { @slot.value.desk() }

  pub fn saved_recipe() -> Recipe? { @slot.value.source() }

  pub fn save(desk: Desk, recipe: Recipe?) {
    edited = copy @slot.value.draft
    write(it => {
      // Another tab has saved a score that this edit wasn't made to, so that one is kept too.
      if it.draft != edited { it.set_aside() }
      it.update(desk, recipe)
    })
  }

  // Makes an earlier score of the one that's saved, which is about to be replaced.
  pub fn set_aside() { write(it => it.set_aside()) }

  // Notes a link, and has `open` put its score on the board. The note is stored first, so that no
  // tab sees the score without it. It's counted last, since until the score is saved it would look
  // as if it had been written over.
  pub fn open_link(score: Score, open: fn()) {
    // If there's no room for the note, there's none for the save either, and that tells the player.
    _ = Storage.set(:local, "{note_prefix}{@notes.size}/{notation.write(score)}", "")
    open()
    @notes = read_notes()
  }

  fn write(change: pure fn(edit Saved)) {
    known = copy @notes
    @slot.change(it => {
      it = with_links(it, known)
      change(edit it)
    })
  }
}

// The save as it's listed and as it's written, which is always with the links taken in.
fn with_links(take save: Saved, notes: [LinkNote]) -> Saved {
  save.take_in(notes)
  save
}

fn read_notes() -> List<LinkNote> {
  Storage.keys(:local).filter_map(key => {
    id = try key.strip_prefix(note_prefix)
    LinkNote { id, draft: try id.cut('/').1 }
  })
}
