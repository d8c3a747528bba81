// A browser has no lock on its storage, so tabs that save at the same moment write over each other.
// Each link that's opened is therefore noted under a key of its own, which nothing else writes.
import storage
import ./saved { Link }

const prefix = "link/"

pub var links = read_links()

live other_tabs = storage.watch(prefix, on.outside_change: read_again())

fn read_links() -> List<Link> {
  Storage.keys(:local).filter_map(key => {
    id = try key.strip_prefix(prefix)
    Link { id, draft: try id.cut('/').1 }
  })
}

pub fn read_again() { @links = read_links() }

// Two tabs can write one key only by opening the same score at the same moment. If there's no room
// for it, there's none for the save either, and that tells the player.
pub fn note(draft: Str) { _ = Storage.set(:local, "{prefix}{@links.size}/{draft}", "") }
