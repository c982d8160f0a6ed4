import ./timeline { Timing }

// The rod is named with a cue's own words.
fn town_with_odd_name() -> Scene {
  scene.parse("backdrop 160 120\ncloud 80,110\nroof Barn: 10,30 60,30\nrod bolt  on #2: 120,50", 16)
}

fn read_sheet(text: Str) -> Sheet { parse(text, town_with_odd_name(), 25, 4) }

test "a sheet has comments and blank lines as a scene does, and a cue needs only two parts" {
  sheet = read_sheet("\u{feff}# Act one\r\n\r\n  at\t2  bolt 3 \r\n")
  expect sheet.cues == [Cue { line: 3, start: Point { x: 8, y: 11 }, choice: :bolt(3) }]
  expect sheet.timeline.timings == [Timing { first: 46, last: 54, flashes: [50], thunder: 63 }]
}

test "the optional parts come in any order" {
  var parts: List<Str> = ["from 141,98", "flashes 2", "thunder 0.2"]
  parts.swap(0, each(0..3))
  parts.swap(1, each(1..3))
  sheet = read_sheet("at 6.5 {parts.join(" ")} on Barn")
  expect sheet.cues == [Cue { line: 1, start: Point { x: 14, y: 10 }, choice: :on(0) }]
  expect sheet.timeline.timings
    == [Timing { first: 159, last: 172, flashes: [163, 168], thunder: 168 }]
}

test "a name is the rest of its line, whatever words it has" {
  expect read_sheet("at 1 on  bolt  on #2 \nat 2 on open ground").cues.map(cue => cue.choice)
    == [:on(1), :on(2)]
}

expect ["0", "600.000", "007", ".5", "2.", "1.2", "1.02"].map(word => parse_time(word) else -1)
  == [0, 600_000, 7000, 500, 2000, 1200, 1020]

test "every time is read exactly" (time: Time) {
  expect parse_time("{time / 1000}.{(time % 1000).zero_pad(3)}") == time
}

test "a time is plain digits, with up to three decimals" {
  word = each("", ".", "-0", "+1", "1e2", "1.2340", "1.2.3", "1.-2", "1,5", "nan", "2s", "600.001")
  expect parse_time(word) is none and parse_time("9".repeat(30)) is none
}

test "a loop's length is written as a time is, from 3 to 600" {
  expect ["3", "3.", "007.5", "600.000"].map(word => Loop.read(word)?.time else -1)
    == [3000, 3000, 7500, 600_000]
  expect Loop.read(each("", "0", "2.999", "600.001", "+5", "-5", "1e1", "7.5000", "5s", " 5"))
    is none
}

test "every loop's length is read exactly" (length: Loop) { expect Loop.read("{length}") == length }

fn mistake_in(text: Str) -> Mistake? {
  town = town_with_odd_name()
  _ = parse(text, town, 25, 4) catch mistake { return mistake }
  none
}

test "a mistake in a cue names its line" {
  (line, message) = each(
    ("bolt 2", Problem.bad_time.message),
    ("flashes 2 at 5 bolt 2", Problem.bad_time.message),
    ("at bolt 2", Problem.bad_time.message),
    ("at 5", Problem.bad_word.message),
    ("at 5 flashes 2", Problem.bad_word.message),
    ("at 5 at 6 bolt 2", Problem.bad_word.message),
    ("at 5 on", Problem.bad_word.message),
    ("at 5 flashes 0 bolt 2", Problem.bad_flashes.message),
    ("at 5 flashes 4 bolt 2", Problem.bad_flashes.message),
    ("at 5 thunder 10.001 bolt 2", Problem.bad_thunder.message),
    ("at 5 thunder 1 flashes 2 thunder 1 bolt 2", Problem.repeated_word.message),
    ("at 5 bolt 0", Problem.bad_bolt.message),
    ("at 5 bolt 2 flashes 2", Problem.bad_bolt.message),
    ("at 5 bolt 2 # loud", Problem.bad_bolt.message),
    ("at 5 on barn", Problem.unknown_object.message),
    ("at 5 on Barn flashes 2", Problem.unknown_object.message),
    ("at 5 from 20,100 bolt 01", Problem.number_taken.message),
    ("at 5 from 20, 100 bolt 2", scene.Problem.bad_point.message),
    ("at 5 from 161,100 bolt 2", scene.Problem.off_backdrop.message),
    ("at 5 from 20,30 bolt 2", scene.Problem.grounded_cloud.message),
    ("at 0.1 bolt 2", Clash.before_start.message),
    ("at 1.5 bolt 2", Clash.overlap.message),
    ("at 1.96 bolt 2", Clash.fourth_flash.message),
  )
  expect mistake_in("at 1 flashes 3 bolt 1\n# Next\n{line}\nalso wrong")
    == Mistake { line: 3, message }
}

test "an object is hidden unless it's next to open air on the grid, if only diagonally" {
  (objects, name, is_hidden) = each(
    ("roof A: 2,4 6,4\nrod B: 4,3", "B", true),
    ("roof A: 2,4 6,4\nrod B: 4,4", "B", false),
    ("roof A: 2,4 6,4\nroof B: 2,4 6,4", "B", false),  // A gets all of their strikes.
    ("roof A: 2,2 6,6\nrod B: 4,3", "B", false),
    ("roof A: 2,2 6,6\nrod B: 4,2", "B", true),
    ("roof A: 2,4 8,4\nrod B: 8,3", "B", true),
    ("roof A: 2,8 6,8\nrod B: 4,8", "B", true),
    ("roof A: 0,1 8,1", "open ground", true),
    ("roof A: 0,1 7,1", "open ground", false),
  )
  town = scene.parse("backdrop 8 8\ncloud 0,8\n{objects}", 8)
  if is_hidden {
    expect parse_target(name, town) fails Problem.hidden_object
  } else {
    expect parse_target(name, town) succeeds
  }
}

test "a sheet needs a cue" {
  expect read_sheet(each("", "# Act one\n\n")) fails Mistake { line: none, .. }
}

test "a damaged sheet gives cues or a mistake" (position: u16, new_byte: u8?) {
  var bytes = copy "at 2 bolt 3\nat 6.5 from 140,85 flashes 3 thunder 0.2 on Barn".bytes
  index = Int(position) % bytes.size
  if new_byte is some(byte) { bytes[index] = byte } else { bytes.truncate(index) }
  _ = read_sheet(bytes.utf8_lossy()) catch _ { return }
}
