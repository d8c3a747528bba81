// A score as one short line of text, such as "s1.p1_0-1-4-6.1-0-5n". The actions come before the
// underscore, each as a letter and its number. After it, each wait has its two positions, its
// minimum and any maximum, and then an "n" if it reaches into the next cycle.
import ./actions { Action, Kind, Number }
import ./score { Score, Ticks, Wait }

table letter(kind: Kind) -> Str {
  :strike  => "s"
  :counter => "k"
  :pat     => "p"
  :splash  => "w"
  :call    => "c"
}

pub fn write(score: Score) -> Text {
  actions = score.actions.map(action => "{letter(action.kind)}{action.number}").join(".")
  "{actions}_{score.waits.map(write_wait).join(".")}"
}

fn write_wait(wait: Wait) -> Text {
  var text = "{wait.from}-{wait.to}-{wait.least}"
  if wait.most is some(most) { text.add("-{most}") }
  if wait.reaches_next_cycle { text.add("n") }
  text
}

pub fn read(text: Str) -> Score? {
  (action_text, some(wait_text)) = text.cut('_') else return none
  var actions = List<Action>(), waits = List<Wait>()
  for part in parts(action_text) { actions.push(try read_action(part)) }
  for part in parts(wait_text) { waits.push(try read_wait(part)) }
  Score.checked(actions, waits)
}

fn parts(text: Str) -> List<Str> {
  if text.is_empty() { [] } else { text.split('.').list() }
}

fn read_action(text: Str) -> Action? {
  kind = try Kind.all.first_where(kind => text.starts_with(letter(kind)))
  digits = try text.strip_prefix(letter(kind))
  Action { kind, number: try Number.of(try digits.to_int()) }
}

fn read_wait(text: Str) -> Wait? {
  var numbers = List<Ticks>()
  for part in (text.strip_suffix("n") else text).split('-') {
    numbers.push(try Ticks.of(try part.to_int()))
  }

  reaches_next_cycle = text.ends_with("n")
  match numbers {
    [from, to, least] => Wait { from, to, least, reaches_next_cycle }
    [from, to, least, most] => Wait { from, to, least, most, reaches_next_cycle }
    else => none
  }
}
