// These tests run the real main on a simulated machine.
import server/scenarios { CommandResult, run_command, write_file }

const village = """
  backdrop 16 12
  cloud 8,11
  roof Barn: 1,3 6,3
  rod Pole: 12,5
  """

fn with_tool(steps: fn()) {
  scenarios.run(main, autostart: false, files: [("village", village)], steps)
}

// Returns each bolt's number in a printed tally, with the first word of its object's name.
fn listed_strikes(report: Str) -> List<(Int, Text)> {
  var strikes = List<(Int, Text)>()
  for line in report.lines()[1..] {
    numbers = line.words().filter_map(word => word.to_int())
    expect numbers[0] == numbers.size - 1
    for number in numbers[1..] { strikes.push((number, line.cut(' ').0)) }
  }

  strikes.sorted()
}

test "a strike on a rod isn't tallied for the roof under it" with scenarios {
  with_tool(() => {
    write_file("close", "backdrop 8 8\nroof Hall: 0,2 8,2\nrod Pole: 4,6\ncloud 4,7")
    expect run_command("close --grid 8 -n 3") == CommandResult {
      stdout: """
        object       kind    strikes  bolts
        Hall         roof          0
        Pole         rod           3  1 2 3
        open ground  ground        0

        """,
    }
  })
}

test "each bolt is tallied once, for the object at its end, in any batch" with scenarios {
  town = scene.parse(village, 16)
  expected = List.filled_by(batch_size + 2, offset => {
    var rng = random.stream(7, offset + 5)
    nodes = bolt.grow(town, 2.5, edit rng).channel.nodes
    end = nodes[nodes.size - 1].at
    name: Text = if end.y == 0 { "open" } else if end.x == 12 { "Pole" } else { "Barn" }
    (offset + 5, name)
  })

  with_tool(() => {
    report = run_command("village --grid 16 --seed 7 --first 5 -n {batch_size + 2}").stdout
    expect listed_strikes(report) == expected
  })
}

test "a bad scene or option exits with 2, and says what's wrong" with scenarios {
  with_tool(() => {
    write_file("bad", "backdrop 8 8\n\nrod Pole 4,6")
    expect run_command("bad")
      == CommandResult { exit_code: 2, stderr: "lightning: bad:3: expected `rod NAME: X,Y`\n" }
    expect run_command("x")
      == CommandResult { exit_code: 2, stderr: "lightning: \"x\": no such file or folder\n" }
    for option in ["--bolts 0", "--first 0", "--focus 0.5", "--focus nan", "--grid 1"] {
      result = run_command("village {option}")
      expect result.exit_code == 2 and result.stderr.contains(option.cut(' ').0)
    }
  })
}
