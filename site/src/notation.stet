// A score as one short line of text, such as "s1.p1_0-1-4-6.1-0-5n". The actions come before the
// underscore, each as a letter and its number, and then an "f" if it's fixed by a pin. After it,
// each wait has its two positions, its minimum and any maximum, and then an "n" if it reaches into
// the next cycle.
import ./actions { Action, Kind, Number, max_actions }
import ./score { Score, Ticks, Wait }

table letter(kind: Kind) -> Str {
  :strike  => "s"
  :counter => "k"
  :pat     => "p"
  :splash  => "w"
  :call    => "c"
}

data Card { action: Action, is_pinned: Bool }

fn cards(score: Score) -> List<Card> {
  List.filled_by(score.actions.size, at => Card {
    action: score.actions[at],
    is_pinned: score.pins[at],
  })
}

// The notation as proofs see it. Both the writer and the reader are held to this.
pub spec fn spelling(score: Score) -> [u8] {
  cards(score).map(card_spelling).join(".") + "_" + score.waits.map(wait_spelling).join(".")
}

spec fn card_spelling(card: Card) -> [u8] {
  action_spelling(card.action) + if card.is_pinned { "f" } else { "" }
}

spec fn action_spelling(action: Action) -> [u8] {
  letter(action.kind).bytes + signed_decimal(action.number)
}

spec fn wait_spelling(wait: Wait) -> [u8] {
  numbers_spelling(wait) + if wait.reaches_next_cycle { "n" } else { "" }
}

spec fn numbers_spelling(wait: Wait) -> [u8] {
  signed_decimal(wait.from)
    + "-"
    + signed_decimal(wait.to)
    + "-"
    + signed_decimal(wait.least)
    + if wait.most is some(most) { "-" + signed_decimal(most) } else { "" }
}

// Whatever score is shared or saved, it comes back the same.
pub proof fn reads_back(score: Score) { claim read(write(score)) == score }

pub fn write(score: Score) -> Text {
  claim result == spelling(score)

  // So it goes into a link's address as it is.
  claim every byte in result.bytes { is_plain(byte) }

  "{cards(score).map(write_card).join(".")}_{score.waits.map(write_wait).join(".")}"
}

spec fn is_plain(byte: u8) -> Bool { byte is 'a'..='z' | '0'..='9' | '.' | '-' | '_' }

fn write_card(card: Card) -> Text {
  claim result == card_spelling(card)

  var text = "{letter(card.action.kind)}{card.action.number}"
  if card.is_pinned { text.add("f") }
  text
}

fn write_wait(wait: Wait) -> Text {
  claim result == wait_spelling(wait)

  var text = "{wait.from}-{wait.to}-{wait.least}"
  if wait.most is some(most) { text.add("-{most}") }
  if wait.reaches_next_cycle { text.add("n") }
  text
}

pub fn read(text: Str) -> Score? {
  claim never panics
  claim every score: Score {
    if text == spelling(score) { result == score }
  }

  prove every score: Score {
    if text == spelling(score) { is_split(text, score) }
  } by {
    score_splits(score, text)
  }

  (card_text, some(wait_text)) = text.cut('_') else return none
  found = try read_cards(card_text)
  Score.checked(
    found.map(card => card.action),
    try read_waits(wait_text),
    found.map(card => card.is_pinned),
  )
}

// The text comes apart into the spellings of the score's cards and waits.
spec fn is_split(text: [u8], score: Score) -> Bool {
  text.cut('_').1 is some(rest)
    and pieces(rest) == score.waits.map(wait_spelling)
    and pieces(text.cut('_').0) == cards(score).map(card_spelling)
}

spec fn pieces(text: [u8]) -> [[u8]] {
  if text.is_empty() { [] } else { text.parts('.') }
}

fn read_cards(text: Str) -> List<Card>? {
  claim every score: Score {
    if pieces(text) == cards(score).map(card_spelling) { result == cards(score) }
  }

  var found = List<Card>()
  for part in parts(text) { found.push(try read_card(part)) }

  found
}

fn read_waits(text: Str) -> List<Wait>? {
  claim every score: Score {
    if pieces(text) == score.waits.map(wait_spelling) { result == score.waits }
  }

  var waits = List<Wait>()
  for part in parts(text) { waits.push(try read_wait(part)) }

  waits
}

fn parts(text: Str) -> List<Str> {
  claim result == pieces(text)

  if text.is_empty() { [] } else { text.split('.').list() }
}

fn read_card(text: Str) -> Card? {
  claim every card: Card {
    if text == card_spelling(card) { result == card }
  }

  Card { action: try read_action(text.strip_suffix("f") else text), is_pinned: text.ends_with("f") }
}

fn read_action(text: Str) -> Action? {
  claim every action: Action {
    if text == action_spelling(action) { result == action }
  }

  kind = try Kind.all.first_where(kind => text.starts_with(letter(kind)))
  digits = try text.strip_prefix(letter(kind))
  Action { kind, number: try Number.of(try digits.to_int()) }
}

fn read_wait(text: Str) -> Wait? {
  claim every wait: Wait {
    if text == wait_spelling(wait) and wait.from < max_actions and wait.to < max_actions {
      result == wait
    }
  }

  numbers = try read_numbers(text.strip_suffix("n") else text)
  reaches_next_cycle = text.ends_with("n")
  match numbers {
    [from, to, least] => Wait { from, to, least, reaches_next_cycle }
    [from, to, least, most] => Wait { from, to, least, most, reaches_next_cycle }
    else => none
  }
}

// Numbers of ticks with dashes between them.
fn read_numbers(text: Str) -> List<Ticks>? {
  spec fields = text.parts('-')
  claim match result {
    some(numbers) => numbers.size == fields.size
      and every i, number in numbers { parsed_int(fields[i]) == number }
    none => any field in fields {
      not (parsed_int(field) is some(number) and 0 <= number <= 99)
    }
  }

  var numbers = List<Ticks>()
  for part in text.split('-') { numbers.push(try Ticks.of(try part.to_int())) }
  numbers
}

proof fn score_splits(score: Score, text: [u8]) {
  require text == spelling(score)
  claim is_split(text, score)

  joined_splits(cards(score).map(card_spelling))
  joined_splits(score.waits.map(wait_spelling))
}

// Items that have no separators in them come apart as they were joined.
proof fn joined_splits(items: [[u8]]) {
  require every item in items { item.size > 0 and not item.has('.') and not item.has('_') }
  claim pieces(items.join(".")) == items and not items.join(".").has('_')

  if items.size > 1 { joined_splits(items[..items.size - 1]) }
}
