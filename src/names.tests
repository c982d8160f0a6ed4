// Tests the rules for names as a user meets them, in scenes, in sheets and in what's printed.
import random
import server/scenarios { CommandResult }
import ./commands { run_scene, run_storm }
import ./lines { Mistake }
import ./main { with_tool }
import ./scene { mistake_in }
import ./sheet
import ./tally { Tally }

test "a name is good just when each # in it has a digit straight after it" {
  name = List.filled_by(4, _ => Text(each("#", "2", "a", " "))).join("")
  is_good = not name.is_blank() and name.count("#") == name.count("#2")
  expect (mistake_in("backdrop 10 10\ncloud 5,9\nrod {name}: 1,1") is none) == is_good
}

test "old measurements in a comment after an object aren't taken for its own" {
  expect mistake_in("backdrop 10 10\ncloud 5,9\nroof Inn: 0,5 9,5  # before: 0,2 9,2")?.line == 3
}

const whole_lines = [
  "roof A: 1,1 2.5,2",
  "roof St B: east:3,1 4,2",
  "rod Pole #2: +5,.5",
  "spire Shop: 12, High St: 5,5 wide 2 tall 1",
]

test "a line that goes on past a whole object is refused, whatever follows" {
  line = whole_lines[each(0..whole_lines.size)]
  other = whole_lines[each(0..whole_lines.size)]
  town = "backdrop 10 10\ncloud 5,9\n{line}"
  expect mistake_in(town) is none

  between = each(" ", "\t", "\u{c}", "; ", "#", " # ", " // ")
  rest = each(other, "was:{other.cut_last(':').1 else ""}", "a note", "a note:")
  expect mistake_in("{town}{between}{rest}")?.line == 3
}

test "an object with a comment after it is refused, whatever slip was made in typing it" {
  line = whole_lines[each(0..whole_lines.size)]
  comment = "{each(" # old", "#old", " #", " ## 2", " #2 # old")}:{line.cut_last(':').1 else ""}"
  for at in 0..line.size {
    for typed in ["", " ", ",", ":", ";", "x"] {
      for rest in [line[at..], line[at + 1..]] {
        mistyped = "{line[..at]}{typed}{rest}{comment}"
        expect mistake_in("backdrop 10 10\ncloud 5,9\n{mistyped}")?.line == 3
      }
    }
  }
}

test "a mistyped object doesn't take its measurements from a comment" with scenarios {
  line = each("rod Pole 8,5 # old: 2,2", "rod Pole: 8, 5 # old: 2,2")
  with_tool(() => {
    town = "backdrop 16 9\ncloud 8,8\nrod Pole #2: 12,5\n{line}\n"
    result = run_scene(town, "--grid 40")
    expect result.exit_code == 2 and result.stdout == "" and result.stderr.contains("town:4:")
  })
}

test "a name runs to its line's last colon, even through a comment that begins with a digit"
    with scenarios {
  town = """
    backdrop 16 8
    cloud 2,3
    spire St Anne's: east: 12,6 wide 2 tall 3
    rod Pole 8,5 #2 was: 2,2
    """
  with_tool(() => {
    expect run_scene(town, "--grid 16 -n 2") == CommandResult {
      stdout: """
        object           kind    strikes  bolts
        St Anne's: east  spire         0
        Pole 8,5 #2 was  rod           2  1 2
        open ground      ground        0

        """,
    }
  })
}

test "any character in a name is refused, or printed in a way that `on` accepts" {
  set_time_limit(120s)
  for code in 0..=0x10ffff {
    char = Char.of(u32(code)) else continue
    is_unseen = char.is_space() or unicode.is_default_ignorable(char)
    is_odd = code < 0x400 or is_unseen or char.is_unsafe_to_print()
    if not is_odd or char is '#' | '\n' | '\r' | '\u{85}' | '\u{2028}' | '\u{2029}' { continue }

    is_control = code is 0..=0x1f | 0x7f..=0x9f and not char.is_space()
    expect_printable("{char}a{char}b {char} c{char}", not is_control)
    expect_printable("{char} {char}", not is_control and not is_unseen)
  }
}

// A cue's line prints an object's name as it is, and the tally prints it through a table.
fn expect_printable(typed: Str, is_good: Bool) {
  town = scene.parse("backdrop 2 2\ncloud 1,2\nrod {typed}: 1,1", 2) catch mistake {
    expect not is_good and mistake.line == 3
    return
  }

  objects = town.skyline.objects
  spelling = objects[0].name
  expect is_good and spelling == unicode.words(spelling).join(" ")
  expect Tally.new(2).report(objects).lines()[1].cut_text("  ").0 == spelling
  expect sheet.parse("at 1 on {spelling}", town, 25, 4).cues[0].choice == :on(0)
}

const spaces: List<Text> = [
  " ",
  "  ",
  "\t",
  "\u{b}",
  "\u{a0}",
  "\u{202f}",
  "\u{3000}",
  " \u{200b} ",
]

const marks: List<Text> = [
  "",
  "",
  "",
  "\u{200e}",
  "\u{200f}",
  "\u{61c}",
  "\u{202b}",
  "\u{2069}",
  "\u{200b}",
  "\u{200d}",
  "\u{ad}",
  "\u{34f}",
  "\u{fe0f}",
  "\u{feff}",
]

// Anyone can tell these apart.
const distinct_names: List<Text> = [
  "open ground", "Open ground", "openground", "Café #2", "Cafe #2", "Cafè #2", "Việt", "בית 12",
]

// Types a name in one of the many ways that look alike, with white space before it.
fn retyped(name: Str, edit rng: random.Rng) -> Text {
  var typed = copy spaces[rng.below(spaces.size)]
  for char in "{name}{" ".repeat(rng.below(2))}".chars {
    ways = if char == ' ' { spaces } else { ["{char}", unicode.nfd("{char}")] }
    for part in ways[rng.below(ways.size)].chars {
      typed.add("{marks[rng.below(marks.size)]}{part}")
    }
  }

  typed + marks[rng.below(marks.size)]
}

test "two names are the same just when they look it, however each is typed" (seed: Int) {
  var rng = random.new(seed)
  for name in distinct_names[1..] {
    text = "backdrop 8 8\ncloud 4,8\nrod{retyped(name, edit rng)}: 2,2"
    for other in distinct_names {
      typed = retyped(other, edit rng)
      cue = "at 1 on{typed}"
      if other == name or other == "open ground" {
        expect sheet.parse(cue, scene.parse(text, 8), 25, 4).cues[0].choice
          == :on(if other == name { 0 } else { 1 })
        expect mistake_in("{text}\nrod{typed}: 6,2", 8)
          == Mistake { line: 4, message: scene.Problem.name_taken.message }
      } else {
        expect sheet.parse(cue, scene.parse(text, 8), 25, 4) fails Mistake { line: some(1), .. }
        expect scene.parse("{text}\nrod{typed}: 6,2", 8) succeeds
      }
    }
  }
}

test "a scene can't have two Cafés that differ in how the accent is encoded" with scenarios {
  with_tool(() => {
    town = "backdrop 16 9\ncloud 8,8\nroof Cafe\u{301}: 0,2 8,3\nroof Café: 8,2 16,3\n"
    expect run_scene(town, "--grid 40")
      == CommandResult { exit_code: 2, stderr: "lightning: town:4: another object has this name\n" }
  })
}

test "`on` finds a name that looks right, and the cue's line spells it as the tally does"
    with scenarios {
  set_time_limit(120s)
  town = """
    backdrop 160 90
    cloud 80,85
    roof café: 5,10 25,20 45,10
    spire Hôtel\u{a0}: 56,37 wide 8 tall 16
    roof Town hall\u{200e}: 95,16 108,26 121,16
    rod Pole\t #2: 108,38
    roof Mill: 135,13 160,13
    rod Café: 150,34
    """
  cues = "at 1 on Town hall\nat 3 on Hôtel\nat 5 on Pole #2\nat 7 from 140,85 on Cafe\u{301}\n"
  with_tool(() => {
    expect run_storm(town, cues, "--grid 40") == CommandResult {
      stdout: """
        bolt 5 on Town hall: frames 21-29, flashes 25, thunder 38
        bolt 3 on Hôtel: frames 71-79, flashes 75, thunder 88
        bolt 1 on Pole #2: frames 121-129, flashes 125, thunder 138
        bolt 4 on Café: frames 171-179, flashes 175, thunder 188
        263 frames at 25 a second

        object       kind    strikes  bolts
        café         roof          0
        Hôtel        spire         1  3
        Town hall    roof          1  5
        Pole #2      rod           1  1
        Mill         roof          0
        Café         rod           1  4
        open ground  ground        0

        """,
    }
  })
}
