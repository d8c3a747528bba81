// Keeps track of which card is which. A card is known by its name, but a change of kind gives it a
// new name, and frees the old one for another card.
import json { Json }
import ./actions { Action }

// A card's first name, and how many changes of kind there had been when that name fell free.
pub data CardId { first_name: Action, since: Size = 0 }
pub CardId is Json

// It lists only the names that a change has touched.
pub type Roll { ids: Map<Action, CardId> = Map(), changes: Size = 0 }
  // No two names stand for the same card.
  // allow(slow-guard): there are only 80 names.
  claim every name, id in @ids {
    id.since <= @changes
      and (id.since > 0 or @ids.has(id.first_name))
      and every other_name, other in @ids { other_name == name or other != id }
  }

pub Roll is Json

pub fn Roll.new() -> Roll { Roll {} }

// The card that goes by this name, or that would if it were added.
pub fn Roll.id_of(self, name: Action) -> CardId { @ids.get(name) else CardId { first_name: name } }

pub fn Roll.ids_of(self, names: [Action]) -> List<CardId> { names.map(name => @id_of(name)) }

// The card takes a new name, and its old one is left to a card that there hasn't been yet.
pub fn Roll.rename(edit self, from: Action, to: Action) {
  require from != to
  claim @id_of(to) == old @id_of(from)
  claim every name: Action {
    name == from or name == to or @id_of(name) == old @id_of(name)
  }

  claim every name: Action { @id_of(from) != old @id_of(name) }

  id = @id_of(from)
  @changes += 1
  @ids[to] = id
  @ids[from] = CardId { first_name: from, since: @changes }
}
