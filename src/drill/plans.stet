// A drill as its author wrote it: who holds what, and what's to happen when.
import /src/names { Edition, ItemId, LibraryId }
import /src/runs/clock { start_of_day }

const max_number = 1_000_000
const separators = ascii_set(" \t")

// One block's bytes.
pub type Word = List<u8>

pub data CopyId { library: LibraryId, item: ItemId }

pub data Hold { edition: Edition, words: List<Word> }

// A curator's ruling or an operator's request, about one copy. Only these events can be refused.
pub type Instruction = close(block: Int) | recatalog(Edition) | reverse(block: Int) | poll

pub fn Instruction.block(self) -> Int? {
  match self {
    :close(block) | :reverse(block) => block
    :recatalog(_) | :poll => none
  }
}

pub type Action =
  | damage(CopyId, block: Int, Word)
  | crash(LibraryId, outage: Duration)
  | link(sender: LibraryId, recipient: LibraryId, delays: List<Duration>)
  | instruct(CopyId, Instruction)

pub data Event { line: Int, at: Moment, action: Action }

// The id of a library or an item is the position of its name. All are in the order written.
pub type Plan {
  pub readonly libraries: Set<Text> = Set(),
  pub readonly items: Set<Text> = Set(),
  pub readonly holds: Map<CopyId, Hold> = Map(),
  pub readonly events: List<Event> = [],
}

pub fn Plan.library_name(self, library: LibraryId) -> Str { @libraries.key_at(Int(library)) }

pub fn Plan.item_name(self, item: ItemId) -> Str { @items.key_at(Int(item)) }

pub type Problem =
  | control_character
  | misplaced_comment
  | malformed(expected: Text)
  | bad_number(field: Text, low: Int, high: Int)
  | no_words
  | held_twice(library: Text, item: Text)
  | unknown_library(Text)
  | unknown_copy(library: Text, item: Text)
  | unknown_block(Int, last: Int)
  | link_to_itself

fn explain(problem: Problem) -> LogLine {
  match problem {
    :control_character =>
      "a line can't have a control character, apart from tabs and its LF or CRLF"
    :misplaced_comment => "a field can't begin with #, as a comment needs a line of its own"
    :malformed(expected) => "expected {expected}"
    :bad_number(field, low, high) => "the {field} must be a number from {low} to {high}"
    :no_words => "a copy needs at least one word"
    :held_twice(library, item) => "library {library} already holds {item}"
    :unknown_library(library) => "no earlier line has library {library} hold anything"
    :unknown_copy(library, item) => "no earlier line has library {library} hold {item}"
    :unknown_block(block, last) => "the copy has no block {block}, as its last is {last}"
    :link_to_itself => "a library has no link to itself"
  }
}

pub type Mistake = on_line(Int, Problem) | nothing_held

pub Mistake is Shown {
  fn text(self) -> LogLine {
    match self {
      :on_line(line, problem) => "line {line}: {explain(problem)}"
      :nothing_held => "the drill has no hold line"
    }
  }
}

// Fails with the first mistake.
pub fn parse(text: Str) -> Plan {
  var plan = Plan {}
  for index, line in text.lines() {
    fields = line.split_in(separators).filter(field => not field.is_empty())
    plan.add_line(index + 1, fields) catch problem { fail Mistake.on_line(index + 1, problem) }
  }

  if plan.holds.is_empty() { fail Mistake.nothing_held }
  plan
}

fn Plan.add_line(edit self, line: Int, fields: [Str]) {
  if fields.any(field => field.has_controls()) { fail Problem.control_character }
  if fields.is_empty() or fields[0].starts_with("#") { return }
  if fields.any(field => field.starts_with("#")) { fail Problem.misplaced_comment }

  match fields {
    ["hold", library, item, edition, ..] => @add_hold(library, item, edition, fields[4..])
    ["hold", ..] => fail Problem.malformed("hold LIBRARY ITEM EDITION WORD...")
    ["at", day, hour, _, ..] => {
      at = start_of_day(parse_number("DAY", day, 0)) + 1h * parse_number("HOUR", hour, 0, 23)
      @events.push(Event { line, at, action: @parse_action(fields[3..]) })
    }
    ["at", ..] => fail Problem.malformed("at DAY HOUR EVENT")
    else => fail Problem.malformed("hold or at")
  }
}

fn Plan.add_hold(edit self, library: Str, item: Str, edition: Str, words: [Str]) {
  hold = Hold { edition: parse_edition(edition), words: words.map(word => copy word.bytes) }
  if words.is_empty() { fail Problem.no_words }

  id = CopyId {
    library: LibraryId(enroll(edit @libraries, library)),
    item: ItemId(enroll(edit @items, item)),
  }

  if @holds.has(id) { fail Problem.held_twice(library, item) }
  @holds[id] = hold
}

// Adds the name if it's new, and returns its position.
fn enroll(edit names: Set<Text>, name: Str) -> Int {
  names.add(name)
  names.position(name) else panic("it was just added")
}

fn Plan.parse_action(self, fields: [Str]) -> Action {
  match fields {
    ["damage", library, item, block, word] => {
      id = @find_copy(library, item)
      :damage(id, @find_block(id, block), word.bytes)
    }
    ["crash", library, hours] =>
      :crash(@find_library(library), 1h * parse_number("HOURS", hours, 1))
    ["link", from, to, ..] => {
      (sender, recipient) = (@find_library(from), @find_library(to))
      if sender == recipient { fail Problem.link_to_itself }
      :link(sender, recipient, fields[3..].map(delay => 1h * parse_number("DELAY", delay, 1)))
    }
    ["close", library, item, block] => {
      id = @find_copy(library, item)
      :instruct(id, :close(@find_block(id, block)))
    }
    ["recatalog", library, item, edition] =>
      :instruct(@find_copy(library, item), :recatalog(parse_edition(edition)))
    ["reverse", library, item, block] => {
      id = @find_copy(library, item)
      :instruct(id, :reverse(@find_block(id, block)))
    }
    ["poll", library, item] => :instruct(@find_copy(library, item), :poll)
    else => fail Problem.malformed(event_form(fields[0]))
  }
}

table event_form(name: Str) -> Str {
  "damage"    => "damage LIBRARY ITEM BLOCK WORD"
  "crash"     => "crash LIBRARY HOURS"
  "link"      => "link FROM TO DELAY..."
  "close"     => "close LIBRARY ITEM BLOCK"
  "recatalog" => "recatalog LIBRARY ITEM EDITION"
  "reverse"   => "reverse LIBRARY ITEM BLOCK"
  "poll"      => "poll LIBRARY ITEM"
  else        => "damage, crash, link, close, recatalog, reverse or poll"
}

fn parse_number(field: Str, digits: Str, low: Int, high: Int = max_number) -> Int {
  if digits.parse_digits(10) is some(number) and low <= number <= high { return number }
  fail Problem.bad_number(field, low, high)
}

fn parse_edition(digits: Str) -> Edition { Edition(parse_number("EDITION", digits, 1)) }

fn Plan.find_library(self, name: Str) -> LibraryId {
  LibraryId(@libraries.position(name) else fail Problem.unknown_library(name))
}

fn Plan.find_copy(self, library: Str, item: Str) -> CopyId {
  holder = @find_library(library)
  if @items.position(item) is some(position) {
    id = CopyId { library: holder, item: ItemId(position) }
    if @holds.has(id) { return id }
  }

  fail Problem.unknown_copy(library, item)
}

fn Plan.find_block(self, id: CopyId, digits: Str) -> Int {
  block = parse_number("BLOCK", digits, 0)
  last = @holds[id].words.size - 1
  if block > last { fail Problem.unknown_block(block, last) }
  block
}
