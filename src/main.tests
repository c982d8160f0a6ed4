// Runs the real main on a simulated machine, to test its options, its messages and a run without
// --storm. Other tests that run it are in storm.tests, loops.tests, output.tests and names.tests.
import random
import server/scenarios { CommandResult, read_file, read_file_bytes, run_command, write_file }
import ./commands { all_files, market_tally, market_town, run_scene, saved, small, village }
import ./frames

// Takes the steps on a machine that has the command, and the village in a file of that name.
pub fn with_tool(steps: fn()) {
  scenarios.run(main, autostart: false, files: [("village", village)], steps)
}

// Returns each bolt's number in a printed tally, with the first word of its object's name.
fn listed_strikes(report: Str) -> List<(Int, Text)> {
  var strikes = List<(Int, Text)>()
  for line in report.lines()[1..] {
    numbers = line.words().filter_map(word => word.to_int())
    expect numbers[0] == numbers.size - 1
    for number in numbers[1..] { strikes.push((number, line.cut(' ').0)) }
  }

  strikes.sorted()
}

test "by default, bolts 1 to 4 are grown and tallied" with scenarios {
  set_time_limit(120s)
  with_tool(() => {
    strikes = market_tally([("St Anne's", [3]), ("Town hall rod", [1, 2, 4])])
    expect run_scene(market_town, "--grid 40") == CommandResult { stdout: strikes }
  })
}

test "a strike on a rod isn't tallied for the roof under it" with scenarios {
  with_tool(() => {
    town = "backdrop 8 8\nroof Hall: 0,2 8,2\nrod Pole: 4,6\ncloud 4,7"
    expect run_scene(town, "--grid 8 -n 3") == CommandResult {
      stdout: """
        object       kind    strikes  bolts
        Hall         roof          0
        Pole         rod           3  1 2 3
        open ground  ground        0

        """,
    }
  })
}

test "what's hidden inside a spire gets none of its strikes" with scenarios {
  hidden = each("rod Hidden: 10,13", "spire Hidden: 10,13 wide 2 tall 11")
  with_tool(() => {
    town = "backdrop 20 20\ncloud 13,19\nspire Spire: 10,14 wide 4 tall 12\n{hidden}"
    strikes = listed_strikes(run_scene(town, "--grid 20 -n 10").stdout)
    expect strikes.size == 10 and strikes.all(((_, name)) => name == "Spire")
  })
}

test "of two roofs that are the same, the first gets every strike, on one line" with scenarios {
  town =
    "backdrop 16 8\ncloud 8,8\nrod Pipe: 8,1\nroof Terrace: 0,3 16,3\nroof Same again: 0,3 16,3"
  numbers = List.filled_by(66, offset => "{offset + 5}").join(" ")
  with_tool(() => {
    expect run_scene(town, "--grid 16 --first 5 -n 66") == CommandResult {
      stdout: """
        object       kind    strikes  bolts
        Pipe         rod           0
        Terrace      roof         66  {numbers}
        Same again   roof          0
        open ground  ground        0

        """,
    }
  })
}

test "each bolt is tallied once, for the object at its end, in any batch" with scenarios {
  town = scene.parse(village, 16)
  expected = List.filled_by(batch_size + 2, offset => {
    var rng = random.stream(7, offset + 5)
    nodes = bolt.grow(town, 1.8, edit rng).channel.nodes
    end = nodes[nodes.size - 1].at
    name: Text = if end.y == 0 { "open" } else if end.x == 12 { "Pole" } else { "Barn" }
    (offset + 5, name)
  })

  with_tool(() => {
    report = run_command("village --grid 16 --seed 7 --first 5 -n {batch_size + 2}").stdout
    expect listed_strikes(report) == expected
  })
}

test "a bad scene or option exits with 2, and says what's wrong" with scenarios {
  with_tool(() => {
    write_file("bad", "backdrop 8 8\n\nrod Pole 4,6")
    expect run_command("bad")
      == CommandResult { exit_code: 2, stderr: "lightning: bad:3: expected `rod NAME: X,Y`\n" }
    expect run_command("x")
      == CommandResult { exit_code: 2, stderr: "lightning: \"x\": no such file or folder\n" }
    for option in ["--bolts 0", "--first 0", "--focus 0.5", "--focus nan", "--grid 1"] {
      result = run_command("village {option}")
      expect result.exit_code == 2 and result.stderr.contains(option.cut(' ').0)
    }
  })
}

test "a mistake that's at no line names just the file" with scenarios {
  with_tool(() => {
    expect run_scene("backdrop 16 8\nrod Pole: 8,4\n", "--grid 16") == CommandResult {
      exit_code: 2,
      stderr: "lightning: town: the scene needs a starting place, such as `cloud 800,840`\n",
    }
  })
}

test "the folder gets each flash and the tally, and a bolt can be made again alone" with scenarios {
  with_tool(() => {
    result = run_command("village {small} -n 2 -o all")
    expect result.exit_code == 0 and read_file("all/tally.txt") == result.stdout
    expect saved("all/bolt-001-5-flash.ppm").starts_with("P6\n32 24\n255\n")
    expect saved("all/bolt-001-5-flash.ppm") != saved("all/bolt-002-5-flash.ppm")

    expect run_command("village {small} -n 1 --first 2 -o one").exit_code == 0
    expect saved("one/bolt-002-5-flash.ppm") == saved("all/bolt-002-5-flash.ppm")
    expect read_file_bytes("one/bolt-001-5-flash.ppm") is none
  })
}

test "a run saves just its pictures and the tally, with longer names from bolt 1000 on"
    with scenarios {
  set_time_limit(120s)
  bolts = "--grid 40 --seed 7 --focus 1 --first 998 --bolts 6"
  strikes = market_tally([("St Anne's", [998, 1002]), ("Town hall rod", [999, 1000, 1001, 1003])])
  var expected: List<Text> = ["loose/tally.txt"]
  for number in 998..=1003 {
    for name in ["1-leader", "2-flash"] { expected.push("loose/bolt-{number}-{name}.ppm") }
  }

  with_tool(() => {
    expect run_scene(market_town, "{bolts} --leaders 1 --size 160 --bolt-only --out loose")
      == CommandResult { stdout: strikes }
    expect all_files().keys().filter(path => path.starts_with("loose/")).sorted()
      == expected.sorted()
  })
}

test "each leading frame is saved before the flash, with more light than the last" with scenarios {
  with_tool(() => {
    expect run_command("village --grid 32 --size 64 -n 1 --leaders 2 --bolt-only -o out").exit_code
      == 0
    light = ["1-leader", "2-leader", "3-flash"].map(
      name => saved("out/bolt-001-{name}.ppm").sum(value => Int(value))
    )
    expect light[0] < light[1] and 2 * light[1] < light[2]

    expect run_command("village {small} -n 1 --leaders 0 -o none").exit_code == 0
    expect read_file_bytes("none/bolt-001-1-flash.ppm") is not none
    expect run_command("village {small} -n 1 --leaders 9 -o nine").exit_code == 0
    expect read_file_bytes("nine/bolt-001-01-leader.ppm") is not none
  })
}

test "in a small picture, the last leading frame leaves the struck tip dark" with scenarios {
  with_tool(() => {
    town = "backdrop 8 8\nrod Pole: 4,4\ncloud 4,7"
    result = run_scene(town, "--grid 32 --size 8 -n 1 --focus 8 --leaders 9 --bolt-only -o out")
    expect listed_strikes(result.stdout) == [(1, "Pole")]
    [leader, flash] = ["09-leader", "10-flash"].map(name => {
      saved("out/bolt-001-{name}.ppm").last_items(3 * 8 * 8)[3 * (4 * 8 + 4)]
    }) else panic("two")

    // The glow gives it a little light, and the channel would give it 138.
    expect leader < 32 and flash == 255
  })
}

test "each option that shapes a bolt reaches its growth, and the others don't" with scenarios {
  (options, steps, seed, focus) = each(
    ("--grid 16", 16, 1, 1.8),
    ("--grid 16 --focus 1", 16, 1, 1.0),
    ("--grid 16 --focus 8", 16, 1, 8.0),
    ("--grid 16 --seed 5", 16, 5, 1.8),
    ("--grid 20", 20, 1, 1.8),
  )
  (looks, size, is_bolt_only) = each(("--size 32", 32, false), ("--size 48 --bolt-only", 48, true))
  town = scene.parse(village, steps)
  stage = Stage.new(town, size, is_bolt_only)
  var rng = random.stream(seed, 3)
  channel = bolt.grow(town, focus, edit rng).channel
  with_tool(() => {
    expect run_command("village {options} {looks} --first 3 -n 1 --leaders 2 -o out").exit_code == 0
    for (name, frame) in [
      ("1-leader", frames.leader(channel, 1, 2, stage.view)),
      ("2-leader", frames.leader(channel, 2, 2, stage.view)),
      ("3-flash", frames.flash(channel)),
    ] {
      expect saved("out/bolt-003-{name}.ppm") == stage.paint(channel, frame)
    }
  })
}

test "options that don't go with a storm, or need one, exit with 2" with scenarios {
  with_tool(() => {
    write_file("sheet", "at 1 bolt 1")
    for (options, message) in [
      ("--storm sheet --bolts 4", "--bolts"),
      ("--storm sheet --first 1", "--first"),
      ("--storm sheet --fps 26", "--fps"),
      ("--fps 25", "--fps needs --storm"),
      ("--loop 10", "--loop needs --storm"),
      ("--storm missing", "no such file"),
    ] {
      result = run_command("village --grid 16 {options}")
      expect result.exit_code == 2 and result.stdout == "" and result.stderr.contains(message)
    }
  })
}
