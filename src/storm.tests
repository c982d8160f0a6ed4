// Tests what a storm prints, shows and sounds like, by running the whole command.
import server/scenarios { CommandResult, read_file, read_file_bytes, run_command }
import ./commands {
  market_tally, market_town, run_storm, save_storm, saved, saved_frame, saved_sound, small,
  storm_printout, village,
}
import ./bolt { numbered_bolt }
import ./main { with_tool }
import ./scene

test "a storm prints each cue's frames, the total and the tally" with scenarios {
  set_time_limit(120s)
  with_tool(() => {
    cues = "# Act two\nat 2 bolt 3\n\nat 6.5 from 140,85 flashes 3 thunder 0.2 on Mill rod\n"
    timing = """
      bolt 3 on St Anne's: frames 46-54, flashes 50, thunder 63
      bolt 1 on Mill rod: frames 159-177, flashes 163 168 173, thunder 168
      243 frames at 25 a second
      """
    strikes = market_tally([("St Anne's", [3]), ("Mill rod", [1])])
    expect run_storm(market_town, cues, "--grid 40") == storm_printout(timing, strikes)
  })
}

test "a storm's tally is in cue order, and it ends with its latest thunder" with scenarios {
  set_time_limit(120s)
  with_tool(() => {
    cues = "at 0.58 thunder 10 on St Anne's\nat 2 thunder 0 flashes 2 on St Anne's\nat 4 bolt 3\n"
    timing = """
      bolt 7 on St Anne's: frames 11-19, flashes 15, thunder 265
      bolt 8 on St Anne's: frames 46-59, flashes 50 55, thunder 50
      bolt 3 on St Anne's: frames 96-104, flashes 100, thunder 113
      340 frames at 25 a second
      """
    strikes = market_tally([("St Anne's", [7, 8, 3])])
    expect run_storm(market_town, cues, "--grid 40") == storm_printout(timing, strikes)
  })
}

test "a storm may begin at frame 0, and flash again just a second later" with scenarios {
  set_time_limit(120s)
  with_tool(() => {
    cues = "at 0 flashes 3 bolt 1\nat 1 bolt 2\nat 1.208 from 20,85 on Barn\n"
    timing = """
      bolt 1 on Town hall rod: frames 0-14, flashes 0 5 10, thunder 12
      bolt 2 on Town hall rod: frames 24-28, flashes 24, thunder 36
      bolt 7 on Barn: frames 29-33, flashes 29, thunder 41
      113 frames at 24 a second
      """
    strikes = market_tally([("Barn", [7]), ("Town hall rod", [1, 2])])
    expect run_storm(market_town, cues, "--grid 40 --fps 24 --leaders 0")
      == storm_printout(timing, strikes)
  })
}

test "a bad cue exits with 2, and gives the sheet and the line" with scenarios {
  set_time_limit(120s)
  (cues, message) = each(
    ("at 1 flashes 3 bolt 1\nat 1.96 bolt 2\n", "sheet:2: this makes four flashes"),
    (
      "at 1 bolt 1\n# Too soon.\nat 1.32 bolt 2\n",
      "sheet:3: this cue's frames have to begin after",
    ),
    ("at 1 on Town hall rod\nat 3 on Cellar pipe\n", "sheet:2: this object is hidden"),
    ("at 1 on Town hall rod\nat 3 from 108,44 on Barn\n", "sheet:2: no bolt up to 200"),
    ("at 1 bolt 5\nat 3 bolt 6\nat 5 from 20,85 bolt 5\n", "sheet:3: an earlier cue names"),
    ("# act 2\r\nat 1 bolt 1\n# again\u{2029}at 3 bolt 1\n", "sheet:4: an earlier cue names"),
    ("at 1 bolt 1\nat 3 from 108,20 bolt 2\nat 5 on Cellar pipe\n", "sheet:2: the starting place"),
    ("# Nothing yet\n", "sheet: the sheet needs a cue"),
  )
  with_tool(() => {
    result = run_storm(market_town, cues, "--grid 40")
    expect result.exit_code == 2 and result.stdout == ""
    expect result.stderr.starts_with("lightning: {message}")
  })
}

test "a comment doesn't swallow the cue or the object on the next line" with scenarios {
  set_time_limit(120s)
  town = market_town.replace("\n", "\r").replace("rod Town", "# The tallest\u{85}rod Town")
  with_tool(() => {
    cues = "# act 2\u{2028}at 1 bolt 1\n# later\rat 3 bolt 3\n"
    timing = """
      bolt 1 on Town hall rod: frames 21-29, flashes 25, thunder 38
      bolt 3 on St Anne's: frames 71-79, flashes 75, thunder 88
      163 frames at 25 a second
      """
    strikes = market_tally([("St Anne's", [3]), ("Town hall rod", [1])])
    expect run_storm("{town}\r", cues, "--grid 40") == storm_printout(timing, strikes)
  })
}

test "a cue on a hidden object is refused like any other bad line" with scenarios {
  with_tool(() => {
    town = "backdrop 10 10\ncloud 5,10\nroof A: 0,0.5 10,0.5\nrod Pipe: 5,0.2\n"
    for cues in ["at 1 on Pipe\nalso wrong\n", "at 1 on Pipe\n"] {
      result = run_storm(town, cues)
      expect result.exit_code == 2 and result.stdout == ""
      expect result.stderr.starts_with("lightning: sheet:1:") and result.stderr.contains("hidden")
    }
  })
}

test "a rod that's flush with a wall isn't hidden" with scenarios {
  set_time_limit(120s)
  with_tool(() => {
    town = "backdrop 160 90\ncloud 60,60\nroof Tower: 80,70 120,70\nrod Drainpipe: 80,60"
    expect run_storm(town, "at 1 on Drainpipe\n", "--grid 40") == CommandResult {
      stdout: """
        bolt 1 on Drainpipe: frames 21-29, flashes 25, thunder 38
        113 frames at 25 a second

        object       kind    strikes  bolts
        Tower        roof          0
        Drainpipe    rod           1  1
        open ground  ground        0

        """,
    }
  })
}

test "a storm's folder gets every frame, the timing and the tally" with scenarios {
  set_time_limit(120s)
  looks = each("--seed 7 --leaders 2", "--focus 1 --leaders 2 --bolt-only")
  with_tool(() => {
    result = save_storm("at 0.2 flashes 2 thunder 0 bolt 3\nat 0.8 thunder 0 bolt 1", looks)
    expect read_file("out/timing.txt") is some(timing)
      and timing.ends_with("\n95 frames at 25 a second\n")
      and read_file("out/tally.txt") is some(tally)
      and result.stdout == "{timing}\n{tally}"
    expect read_file_bytes("out/frame-00095.ppm") is none

    expect run_command("village {small} {looks} -n 3 -o loose").exit_code == 0
    for (first, number) in [(3, "003"), (18, "001")] {
      for offset, name in ["1-leader", "2-leader", "3-flash"] {
        expect saved_frame(first + offset) == saved("loose/bolt-{number}-{name}.ppm")
      }
    }

    light = List.filled_by(95, frame => saved_frame(frame).sum(value => Int(value)))
    for flash in [5, 10, 20] {
      expect every frame in flash..flash + 4 { light[frame] > light[frame + 1] > light[0] }
    }

    expect light[9] < light[10] < light[5]
    for frame in 0..95 {
      expect (saved_frame(frame) == saved_frame(0)) == not (frame is 3..=14 | 18..=24)
    }
  })
}

test "a cue from elsewhere shows a moved scene's bolt, under the unmoved clouds" with scenarios {
  set_time_limit(120s)
  moved = scene.parse(village.replace("cloud 8,11", "cloud 3,8"), 16)
  channel = numbered_bolt(moved, 1.8, 1, 2).channel
  [unmoved_clouds, moved_clouds] = [scene.parse(village, 16), moved].map(
    town => Stage.new(town, 32, false).paint(channel, frames.flash(channel))
  ) else panic("two")

  with_tool(() => {
    expect save_storm("at 0.16 from 3,8 thunder 0 bolt 2").exit_code == 0
    expect saved_frame(4) == unmoved_clouds and unmoved_clouds != moved_clouds
  })
}

test "each thunder is its own bolt's, from its frame on, with silence elsewhere" with scenarios {
  set_time_limit(120s)
  rate = each(24, 25, 30, 50, 60)
  town = scene.parse(village, 16)
  var expected = List.filled(8 * 48_000, i32(0))
  for (second, number, delay) in [(5, 7, 4.0), (2, 3, 0.0)] {
    sound = thunder.samples(number, numbered_bolt(town, 1.8, 1, number).channel, delay)
    for at, sample in sound { expected[second * 48_000 + at] = sample }
  }

  with_tool(() => {
    result = save_storm("at 1 thunder 4 bolt 7\nat 2 thunder 0 bolt 3", "--fps {rate}")
    expect result.stdout.contains("\n{8 * rate} frames at {rate} a second\n")
    expect saved_sound().map(sample => i32(sample)) == expected
  })
}

// Returns twenty-six cues that all thunder at 10 seconds.
pub fn thunder_all_at_once() -> Text {
  cues = List.filled_by(26, cue => {
    "at {(F64(cue) * 0.4).to_fixed(1)} thunder {(F64(25 - cue) * 0.4).to_fixed(1)} bolt {cue + 1}"
  })

  cues.join("\n")
}

test "twenty-six thunders at once don't clip" with scenarios {
  set_time_limit(120s)
  with_tool(() => {
    expect save_storm(thunder_all_at_once(), "--leaders 0").exit_code == 0
    sizes = saved_sound().map(sample => Int(sample).abs())
    expect sizes.max() == 29_204 and sizes.count(size => size == 29_204) == 1
  })
}
