import random { Rng }
import ./plans { parse }
import ./rehearsal { Settings, run }

// The lines of the two lists, below their titles and headings.
fn lists_for(drill: Str, settings: Settings) -> (List<Text>, List<Text>) {
  plan = parse(drill)
  text = report(plan, run(plan, settings))
  lists = text.split_text("\n\n").map(part => {
    lines = part.lines().map(line => "{line}")
    copy lines[min(2, lines.size)..]
  })

  (lists[1], lists[2])
}

test "names and words are printed as written, in columns that line up on a screen" {
  drill = "hold 国会図書館 a\u{200e} 1 x\u{2028} y\nat 0 0 damage 国会図書館 a\u{200e} 0 x\u{2029}\nhold é a 1 z"
  (history, copies) = lists_for(drill, Settings { days: 1 })
  expect history == ["0    0     国会図書館  a\u{200e}     0      damaged: x\u{2028} -> x\u{2029}"]
  expect copies == [
    "国会図書館  a\u{200e}     1        never       -     -         x\u{2029} y",
    "é           a     1        never       -     -         z",
  ]
}

test "copies that were audited on one day are listed by the hour" {
  drill = "hold oak a 1 x\nhold elm a 1 x\nhold ash a 1 x\nhold yew a 2 x\nat 0 0 link oak elm 2"
  (_, copies) = lists_for(drill, Settings { days: 1, quorum: 2 })
  expect copies.map(line => line[..3]) == ["yew", "ash", "oak", "elm"]
}

test block_numbers {
  []         => "-"
  [10, 0, 9] => "0,9,10"
}

const holders = ["oak", "elm", "ash", "yew", "fir"]
const lenient = Settings { days: 8, quorum: 2, majority: 66 }

// Few words and blocks, so that damage divides polls, and rulings often find something to act on.
fn draw_drill(edit rng: Rng) -> Text {
  var drill = ""
  for item in ["gazette", "atlas"] {
    for library in holders {
      drill.add("hold {library} {item} 1 w0 w{rng.below(4) / 3}\n")
    }
  }

  for _ in 0..75 {
    position = rng.below(5)
    (library, peer) = (holders[position], holders[(position + rng.between(1, 4)) % 5])
    held = "{library} {if rng.chance(0.7) { "gazette" } else { "atlas" }}"
    delays = List.filled_by(rng.below(4), _ => "{rng.between(1, 5)}").join(" ")
    event = match rng.below(15) {
      0 => "crash {library} {rng.between(1, 12)}"
      1 => "link {library} {peer} {delays}"
      2 => "recatalog {held} {rng.between(1, 2)}"
      3..=5 => "close {held} {rng.below(2)}"
      6..=8 => "reverse {held} {rng.below(2)}"
      9..=11 => "poll {held}"
      else => "damage {held} {rng.below(2)} w{rng.below(3)}"
    }

    drill.add("at {rng.below(8)} {rng.below(10)} {event}\n")
  }

  drill
}

fn fields_of(line: Str) -> List<Text> { line.words().map(word => "{word}") }

data Replayed { edition: Text, words: List<Text>, disputed: Set<Text> = Set() }

// This reads nothing but the drill's text and what's printed.
test "the printed history, replayed on the holds, gives the printed copies" (seed: Int) {
  var rng = random.new(seed), replayed = Map<(Text, Text), Replayed>()
  drill = draw_drill(edit rng)
  for line in drill.lines().filter(line => line.starts_with("hold")) {
    fields = fields_of(line)
    replayed[(fields[1], fields[2])] = Replayed { edition: fields[3], words: fields[4..] }
  }

  (history, copies) = lists_for(drill, lenient)
  var reversible = Map<List<Text>, List<Text>>()  // the words that each block's repairs replaced
  for line in history {
    fields = fields_of(line.replace(",", ""))
    edit held = replayed[(fields[2], fields[3])]
    (block, event) = (fields[4], fields[5])
    edit replaced = reversible.get_or_insert(fields[2..5], [])
    match event {
      "damaged:" | "poll" | "refused:" => {}
      "repaired:" => {
        backers = Set.of(fields[11..])
        expect backers.size == fields.size - 11 >= 2 and not backers.has(fields[2])
        expect not held.disputed.has(block)
        replaced.push(fields[6])
      }
      "reversed:" => expect replaced.pop() == fields[8]
      "disputed:" => expect held.disputed.add(block)
      "closed" => expect held.disputed.swap_remove(block)
      else => {
        expect event == "recataloged:"
        expect replace(edit held.edition, fields[8]) == fields[6]
      }
    }

    if event is "damaged:" | "repaired:" | "reversed:" {
      position = block.to_int() else panic("this column holds numbers")
      expect replace(edit held.words[position], fields[8]) == fields[6]
    }
  }

  expect copies.size == replayed.size
  for line in copies {
    fields = fields_of(line.replace("day ", "day"))
    held = replayed[(fields[0], fields[1])]
    expect fields[2] == held.edition and fields[6..] == held.words
    expect fields[5].trim_prefix("-") == held.disputed.keys().sorted().join(",")
  }
}

test "a drill runs the same without its refused requests, apart from their entries" (seed: Int) {
  var rng = random.new(seed)
  drill = draw_drill(edit rng)
  whole = run(parse(drill), lenient)
  var lines = drill.lines(), others = List<Entry>()
  for entry in whole.history {
    if entry.outcome is :refused(_, line) and lines[line - 1].contains(" poll ") {
      lines[line - 1] = ""
    } else {
      others.push(entry)
    }
  }

  trimmed = run(parse(lines.join("\n")), lenient)
  expect trimmed.nodes == whole.nodes and trimmed.history == others
}

test "the drawn drills have every kind of entry in their histories" {
  var rng = random.new(1), kinds = Set<Text>()
  for _ in 0..3 {
    (history, _) = lists_for(draw_drill(edit rng), lenient)
    kinds.extend(history.map(line => fields_of(line)[5]))
  }

  expect kinds.size == 8
}
