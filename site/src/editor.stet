// The score that's on the page, and everything that changes it.
import ./desk { Desk }
import ./recipes { Recipe }

pub var desk = Desk(Recipe.classic.score())

pub live score = @desk.draft
