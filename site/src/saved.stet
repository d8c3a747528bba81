// What's in the save, and the rules for changing it. keeping.stet says when and how it's stored.
// The scores are in their notation, and are solved again when they're read, so a stored rhythm is
// never trusted.
import json { Json }
import ./desk { Desk }
import ./notation
import ./recipes { Recipe }
import ./roll { Roll }

pub data Saved {
  draft: Text,
  last_valid: Text,
  recipe: Text? = none,
  earlier: List<Earlier> = [],
  roll: Roll = Roll(),
  last_valid_roll: Roll = Roll(),
  // The ids of the links that this save has taken in.
  links: List<Text> = [],
}

pub Saved is Json

// A draft that was set aside when a link or a recipe took its place.
pub data Earlier { draft: Text, recipe: Text? = none }
pub Earlier is Json

// The note of one opening of a link, in any tab.
pub data LinkNote { id: Text, draft: Text }

pub fn Saved.of(desk: Desk, recipe: Recipe?) -> Saved {
  claim result.spells(desk)

  Saved {
    draft: notation.write(desk.draft),
    last_valid: notation.write(desk.rhythm.score),
    recipe: if recipe is some(known) { known.name } else { none },
    roll: desk.roll,
    last_valid_roll: desk.last_valid_roll,
  }
}

spec fn Saved.spells(self, desk: Desk) -> Bool {
  @draft == notation.spelling(desk.draft)
    and @last_valid == notation.spelling(desk.rhythm.score)
    and identical(@roll, desk.roll)
    and identical(@last_valid_roll, desk.last_valid_roll)
}

pub fn Saved.first_visit() -> Saved { Saved.of(Desk(Recipe.classic.score()), :classic) }

pub fn Saved.update(edit self, desk: Desk, recipe: Recipe?) {
  claim @spells(desk) and @earlier == old @earlier and @links == old @links

  self = Saved { ..Saved.of(desk, recipe), earlier: @earlier, links: @links }
}

// Keeps the draft, unless a menu has it already. Nothing that's been set aside is ever dropped.
pub fn Saved.set_aside(edit self) {
  claim is_a_recipe(old @draft) or any kept in @earlier { kept.draft == old @draft }
  claim every kept in old @earlier { @earlier.has(kept) }
  claim identical(self, Saved { ..old self, earlier: @earlier })

  @keep(Earlier { draft: @draft, recipe: @recipe })
}

// A link that this save hasn't taken in is either its draft, or else was written over by another
// tab, and then it becomes an earlier score.
pub fn Saved.take_in(edit self, links: [LinkNote]) {
  claim every link in links {
    (old @links).has(link.id)
      or link.draft == @draft
      or is_a_recipe(link.draft)
      or any kept in @earlier { kept.draft == link.draft }
  }

  claim every kept in old @earlier { @earlier.has(kept) }
  claim identical(self, Saved { ..old self, earlier: @earlier, links: @links })

  taken = Set.of(@links)
  for link in links {
    if taken.has(link.id) { continue }
    if link.draft != @draft { @keep(Earlier { draft: link.draft }) }
    @links.push(link.id)
  }
}

fn Saved.keep(edit self, score: Earlier) {
  if is_a_recipe(score.draft) or @earlier.any(kept => kept.draft == score.draft) { return }
  @earlier.push(score)
}

fn is_a_recipe(written: Str) -> Bool {
  Recipe.all.any(recipe => notation.write(recipe.score()) == written)
}

// Returns none unless the text is a save whose draft and last valid score can both be read.
pub fn read(text: Str) -> Saved? {
  saved = try json.try_decode<Saved>(text)
  if notation.read(saved.draft) is none or notation.read(saved.last_valid) is none { return none }
  saved
}

pub fn Saved.desk(self) -> Desk {
  claim every kept: Desk {
    if @spells(kept) { result == kept }
  }

  var desk = Desk(
    notation.read(@last_valid) else panic("an unreadable score was saved"),
    roll: @last_valid_roll,
  )
  prove every kept: Desk {
    if @spells(kept) { desk.draft == kept.rhythm.score }
  }

  prove every kept: Desk {
    if @spells(kept) { desk.rhythm == kept.rhythm }
  }

  desk.take_up(notation.read(@draft) else panic("an unreadable score was saved"), @roll)
  desk
}

// A reload, or another tab, has the same draft and the same last valid rhythm.
pub proof fn desk_reads_back(desk: Desk, recipe: Recipe?) {
  claim if Saved.of(desk, recipe) returns saved {
    if saved.desk() returns loaded { loaded == desk }
  }
}

pub fn Saved.source(self) -> Recipe? { Recipe.from_name(try @recipe) }

pub fn Earlier.source(self) -> Recipe? { Recipe.from_name(try @recipe) }
