// What's kept in the browser between visits. The scores are in their notation, and are solved again
// when they're read, so a stored rhythm is never trusted.
import json { Json }
import ./desk { Desk }
import ./notation
import ./recipes { Recipe }

pub data Saved { draft: Text, last_valid: Text, recipe: Text? = none }
pub Saved is Json

pub fn Saved.of(desk: Desk, recipe: Recipe?) -> Saved {
  claim result.spells(desk)

  Saved {
    draft: notation.write(desk.draft),
    last_valid: notation.write(desk.rhythm.score),
    recipe: if recipe is some(known) { known.name } else { none },
  }
}

spec fn Saved.spells(self, desk: Desk) -> Bool {
  @draft == notation.spelling(desk.draft) and @last_valid == notation.spelling(desk.rhythm.score)
}

pub fn Saved.first_visit() -> Saved { Saved.of(Desk(Recipe.classic.score()), :classic) }

// Returns none unless the text is a save whose scores can both be read.
pub fn read(text: Str) -> Saved? {
  saved = try json.try_decode<Saved>(text)
  if notation.read(saved.draft) is none or notation.read(saved.last_valid) is none { return none }
  saved
}

pub fn Saved.desk(self) -> Desk {
  claim every kept: Desk {
    if @spells(kept) { result == kept }
  }

  var desk = Desk(notation.read(@last_valid) else panic("an unreadable score was saved"))
  prove every kept: Desk {
    if @spells(kept) { desk.draft == kept.rhythm.score }
  }

  prove every kept: Desk {
    if @spells(kept) { desk.rhythm == kept.rhythm }
  }

  desk.revise(notation.read(@draft) else panic("an unreadable score was saved"))
  desk
}

// A reload, or another tab, has the same draft and the same last valid rhythm.
pub proof fn desk_reads_back(desk: Desk, recipe: Recipe?) {
  claim if Saved.of(desk, recipe) returns saved {
    if saved.desk() returns loaded { loaded == desk }
  }
}

pub fn Saved.source(self) -> Recipe? { Recipe.from_name(try @recipe) }
