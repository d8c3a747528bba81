// The menus of recipes and earlier scores, and the note about the one that's open.
import icons { Icon }
import widgets/menus
import ./editor
import ./notation
import ./playback
import ./recipes { Recipe }

fn open(recipe: Recipe) {
  editor.open(recipe.score(), recipe)
  playback.set_tempo(recipe.tempo)
}

pub view RecipeMenu(title: Str, shows_puzzles: Bool) {
  <menus.Menu aria-label={title}>
    view label() {
      <Icon name={if shows_puzzles { icons.puzzle } else { icons.music }}/>
      {title}
    }
    for recipe in Recipe.all {
      if (recipe.goal is not none) != shows_puzzles { continue }
      <menus.MenuItem on.click={open(recipe)}>{recipe.title}</menus.MenuItem>
    }
    if not shows_puzzles { <EarlierScores/> }
  </menus.Menu>
}

view EarlierScores() {
  if not editor.earlier_scores.is_empty() { <hr/> }
  for at, earlier in reverse editor.earlier_scores key at {
    // One that was damaged in storage mustn't cost the player the others.
    score = notation.read(earlier.draft) else continue
    cards = score.actions.size.with_noun("card", "cards")
    waits = score.waits.size.with_noun("wait", "waits")
    <menus.MenuItem on.click={editor.open(score, earlier.source())}>
      "Earlier score {at + 1}: {cards}, {waits}"
    </menus.MenuItem>
  }
}

pub view RecipeNote() {
  recipe = editor.recipe else return

  <section class="panel note" aria-label="About this score">
    <h2>{recipe.title}</h2>
    <p class="muted">{recipes.note(recipe)}</p>
    if recipe.goal is some(goal) { <PuzzleStatus puzzle={recipe} goal={goal}/> }
  </section>
}

view PuzzleStatus(puzzle: Recipe, goal: Int) {
  progress = puzzle.progress(editor.desk) else return

  <div class="progress {progress.name}">
    <p role="status">
      match progress {
        :unsolved => "Reach {goal} ticks, only by moving the cards."
        :solved => "Solved! No order beats {goal} ticks."
        :altered => "It only counts with its own cards and waits."
      }
    </p>
    if progress == :altered {
      <button class="small" on.click={open(puzzle)}>"Start over"</button>
    }
    if progress == :solved and Recipe.all.get(Int(puzzle) + 1) is some(next) {
      <button class="small" on.click={open(next)}>"Next puzzle"</button>
    }
  </div>
}
