import /src/runs/clock { start }

const holds = "hold oak gazette 1 cover news\nhold elm atlas 2 north\n"
const oak = LibraryId(0)
const elm = LibraryId(1)
const gazette = CopyId { library: oak, item: ItemId(0) }
const atlas = CopyId { library: elm, item: ItemId(1) }

test "libraries are ordered by their first hold, and copies as they're written" {
  plan = parse("{holds}hold ash atlas 1 south\nhold oak atlas 7 east west")
  expect plan.libraries.keys() == ["oak", "elm", "ash"]
  expect plan.holds.keys().map(id => (Int(id.library), Int(id.item)))
    == [(0, 0), (1, 1), (2, 1), (0, 1)]
  expect plan.holds.value_at(3) == Hold { edition: Edition(7), words: ["east".bytes, "west".bytes] }
}

test "each kind of event is read, with its line and its time" {
  cases: List<(Text, Action)> = [
    ("damage oak gazette 1 torn", :damage(gazette, 1, "torn".bytes)),
    ("crash elm 1000000", :crash(elm, 1h * 1_000_000)),
    ("link elm oak 3 1 3", :link(elm, oak, [3h, 1h, 3h])),
    ("link oak elm", :link(oak, elm, [])),
    ("close elm atlas 0", :instruct(atlas, :close(0))),
    ("recatalog elm atlas 1000000", :instruct(atlas, :recatalog(Edition(1_000_000)))),
    ("reverse oak gazette 01", :instruct(gazette, :reverse(1))),
    ("poll elm atlas", :instruct(atlas, :poll)),
  ]
  for (text, action) in cases {
    expect parse("{holds}at 1000000 23 {text}").events
      == [Event { line: 3, at: start + 1h * 24_000_023, action }]
  }
}

test "comments, blank lines, tabs, CRLF and a byte-order mark are allowed, and lines all count" {
  plan =
    parse("\u{feff}# a\r\n \t\r\n\t#hold\n\thold  oak\tgazette 1 news \r\nat 0 0 crash oak 1\r\n")
  expect plan.holds.values() == [Hold { edition: Edition(1), words: ["news".bytes] }]
  expect plan.events.map(event => event.line) == [5]
}

test "only spaces and tabs end a word" {
  word = each("no#5", "a\u{a0}b", "a\u{2028}b")
  expect parse("hold oak gazette 1 {word}\n").holds[gazette].words == [copy word.bytes]
}

test "a line with a mistake is refused, and the first such line is the one that's explained" {
  for (line, explanation) in [
    ("Hold ash atlas 1 x", `expected "hold or at"`),
    ("hold ash atlas", `expected "hold LIBRARY ITEM EDITION WORD..."`),
    ("hold ash atlas 1", "a copy needs at least one word"),
    ("hold ash atlas 0 x", "the EDITION must be a number from 1 to 1000000"),
    ("hold elm atlas 1 x", "library elm already holds atlas"),
    ("at 0 0", `expected "at DAY HOUR EVENT"`),
    ("at 0 0 flood oak", `expected "damage, crash, link, close, recatalog, reverse or poll"`),
    ("at -0 0 crash oak 1", "the DAY must be a number from 0 to 1000000"),
    ("at 1000001 0 crash oak 1", "the DAY must be a number from 0 to 1000000"),
    ("at 0 24 crash oak 1", "the HOUR must be a number from 0 to 23"),
    ("at 0 0 crash oak 0", "the HOURS must be a number from 1 to 1000000"),
    ("at 0 0 crash oak +1", "the HOURS must be a number from 1 to 1000000"),
    ("at 0 0 crash oak 99999999999999999999", "the HOURS must be a number from 1 to 1000000"),
    ("at 0 0 crash oak 1 why", `expected "crash LIBRARY HOURS"`),
    ("at 0 0 crash oak 1 #why", "a field can't begin with #, as a comment needs a line of its own"),
    ("at 0 0 crash yew 1", "no earlier line has library yew hold anything"),
    ("at 0 0 link oak", `expected "link FROM TO DELAY..."`),
    ("at 0 0 link oak yew", "no earlier line has library yew hold anything"),
    ("at 0 0 link oak oak 1", "a library has no link to itself"),
    ("at 0 0 link oak elm 1 0", "the DELAY must be a number from 1 to 1000000"),
    ("at 0 0 damage oak gazette 0", `expected "damage LIBRARY ITEM BLOCK WORD"`),
    ("at 0 0 damage oak gazette 0 a b", `expected "damage LIBRARY ITEM BLOCK WORD"`),
    ("at 0 0 damage oak gazette 2 x", "the copy has no block 2, as its last is 1"),
    ("at 0 0 damage oak atlas 0 x", "no earlier line has library oak hold atlas"),
    ("at 0 0 close oak almanac 0", "no earlier line has library oak hold almanac"),
    ("at 0 0 close elm atlas 1", "the copy has no block 1, as its last is 0"),
    ("at 0 0 close elm atlas", `expected "close LIBRARY ITEM BLOCK"`),
    ("at 0 0 reverse elm atlas 1", "the copy has no block 1, as its last is 0"),
    ("at 0 0 reverse elm atlas x", "the BLOCK must be a number from 0 to 1000000"),
    ("at 0 0 reverse elm atlas", `expected "reverse LIBRARY ITEM BLOCK"`),
    ("at 0 0 recatalog elm atlas 1000001", "the EDITION must be a number from 1 to 1000000"),
    ("at 0 0 recatalog elm atlas", `expected "recatalog LIBRARY ITEM EDITION"`),
    ("at 0 0 poll elm", `expected "poll LIBRARY ITEM"`),
    ("at 0 0 poll elm atlas 0", `expected "poll LIBRARY ITEM"`),
    ("at 0 0 poll oak atlas", "no earlier line has library oak hold atlas"),
    ("at 0 0 poll yew atlas", "no earlier line has library yew hold anything"),
  ] {
    expect mistake_in("{holds}{line}\nhold yew atlas 1 x\nnonsense") == "line 3: {explanation}"
  }
}

fn mistake_in(text: Str) -> Text? {
  _ = parse(text) catch mistake { return "{mistake}" }
  none
}

test "a drill has to hold something" {
  expect parse(each("", "\n", "# hold oak gazette 1 news\n")) fails :nothing_held
}

const every_kind_of_line = """
  # a comment
  hold oak gazette 1 cover news

  hold elm atlas 2 north
  at 0 0 damage oak gazette 1 torn
  at 0 0 crash elm 1
  at 0 0 link elm oak 3
  at 0 0 close elm atlas 0
  at 0 0 recatalog elm atlas 1
  at 0 0 reverse oak gazette 1
  at 0 0 poll elm atlas
  hold ash atlas 2 south
  """

// Returns the drill with the text put in at that offset, and the number of the line that it's on.
fn insert_at(offset: Int, text: Str) -> (Text, Int) {
  before = every_kind_of_line[..offset]
  ("{before}{text}{every_kind_of_line[offset..]}", before.count("\n") + 1)
}

fn mistaken_line(text: Str) -> Int? {
  _ = parse(text) catch :on_line(line, _) { return line }
  none
}

test "a control character anywhere is its line's mistake, unless it's a tab or a line ending" {
  code = each(0..=0x9f)
  if code is 0x09 | 0x0a | 0x20..=0x7e { return }

  for offset in 0..=every_kind_of_line.size {
    (drill, line) = insert_at(offset, "{Char(u8(code))}")
    expect mistaken_line(drill) == if drill.contains("\r\n") { none } else { some(line) }
  }
}

test "any field that begins with # is its line's mistake, outside a comment" {
  for offset in 1..=every_kind_of_line.size {
    previous = every_kind_of_line[offset - 1]
    if previous == '\n' { continue }  // That would make the line a comment.

    for text in [if previous == ' ' { "#" } else { " #" }, "\t#why"] {
      (drill, line) = insert_at(offset, text)
      expect mistaken_line(drill) == if line == 1 { none } else { some(line) }
    }
  }
}
