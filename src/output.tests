// Tests what a run leaves in its folder, above all when it's refused, fails or is stopped.
import server/scenarios { CommandResult, read_file, read_file_bytes, run_command, write_file }
import ./commands {
  all_files, frame_path, market_town, run_storm, save_storm, saved, saved_frame, small, village,
}
import ./main { with_tool }

// Writes the files, and expects the command to exit with 2 and the message, and to change nothing.
fn expect_harmless_refusal(files: [(Str, Str)], command: Str, message: Str) {
  for (path, text) in files { write_file(path, text) }
  before = all_files()
  result = run_command(command)
  expect result.exit_code == 2 and result.stdout == "" and result.stderr.contains(message)
  expect all_files() == before
}

test "the scene is never overwritten" with scenarios {
  name = each("tally.txt", "bolt-001-5-flash.ppm")
  with_tool(() => {
    write_file("out/{name}", village)
    expect run_command("out/{name} {small} -o out")
      == CommandResult { exit_code: 2, stderr: "lightning: {name} would replace the scene\n" }
    expect read_file("out/{name}") == village
  })
}

test "a run whose tally would replace its scene changes no file" with scenarios {
  with_tool(() => {
    command = "loose/tally.txt --grid 40 --size 160 --out loose"
    expect_harmless_refusal([("loose/tally.txt", market_town)], command, "would replace the scene")
  })
}

test "a storm that's refused changes no file" with scenarios {
  set_time_limit(120s)
  (cues, inputs, message) = each(
    ("at 1 bolt 0", "village --storm sheet", "sheet:1:"),
    ("at 2 bolt 1\nat 3 from 12,6 on Barn", "village --storm sheet", "sheet:2:"),
    ("at 1 bolt 1", "village --storm sheet", "frame-00113.ppm, which is past"),
    ("at 2 bolt 1", "out/frame-00113.ppm --storm sheet", "frame-00113.ppm would replace the scene"),
    ("at 2 bolt 1", "village --storm out/timing.txt", "timing.txt would replace the cue sheet"),
    ("at 2 bolt 1", "village --storm out/thunder.wav", "thunder.wav would replace the cue sheet"),
  )
  with_tool(() => {
    files = [
      ("sheet", cues),
      ("out/frame-00113.ppm", village),
      ("out/timing.txt", cues),
      ("out/thunder.wav", cues),
      ("out/tally.txt", "from an earlier run"),
    ]
    expect_harmless_refusal(files, "{inputs} {small} -o out", message)
  })
}

test "a loop that's refused exits with 2, says why, and changes no file" with scenarios {
  set_time_limit(120s)
  (cues, length, message) = each(
    ("at 1.5 flashes 2 bolt 2\nat 4.8 bolt 5\n", "4.979", "sheet:2: this cue's frames run past"),
    ("at 0.16 flashes 3 bolt 1\n\nat 3.8 bolt 2\n", "4", "sheet:3: as the loop repeats, this"),
    ("at 1 bolt 1\n", "4", "frame-00100.ppm, which is past"),
    ("at 1 bolt 1\n", "2.999", "--loop"),
  )
  with_tool(() => {
    files = [
      ("town", market_town),
      ("sheet", cues),
      ("old/frame-00100.ppm", "from an earlier run"),
      ("old/timing.txt", "from an earlier run"),
      ("old/thunder.wav", "from an earlier run"),
      ("old/tally.txt", "from an earlier run"),
    ]
    command = "town --grid 40 --storm sheet --loop {length} --size 160 --out old"
    expect_harmless_refusal(files, command, message)
  })
}

expect [
  "frame-00113.ppm", "frame-113.ppm", "frame-100000.ppm", "frame-99999999999999999999.ppm",
].all(name => is_frame_past(name, 113))

expect not ["frame-00112.ppm", "frame-.ppm", "frame-+200.ppm", "frame-00200.png", "00200.ppm"].any(
  name => is_frame_past(name, 113)
)

test "a storm replaces the frames that it reaches, and leaves other pictures" with scenarios {
  set_time_limit(120s)
  with_tool(() => {
    others: List<Str> = ["bolt-001-5-flash.ppm", "frame-0007.ppm", "frame-00007.png", "rain.wav"]
    for name in others + ["frame-00112.ppm"] { write_file("out/{name}", "earlier") }
    expect save_storm("at 1 bolt 1").exit_code == 0
    expect saved_frame(112) == saved_frame(0)
    expect others.all(name => read_file("out/{name}") == "earlier")
  })
}

test "a picture that can't be saved exits with 3, and leaves no old tally" with scenarios {
  with_tool(() => {
    write_file("out/tally.txt", "from an earlier run")
    write_file("out/bolt-002-5-flash.ppm/in-the-way", "")
    result = run_command("village {small} -o out")
    expect result.exit_code == 3 and result.stderr.contains("bolt-002-5-flash.ppm")
    expect result.stdout == "" and read_file("out/tally.txt") is none
  })
}

test "a frame that can't be saved exits with 3, and leaves no old timing or tally" with scenarios {
  with_tool(() => {
    for name in ["tally.txt", "timing.txt", "frame-00002.ppm/in-the-way"] {
      write_file("out/{name}", "from an earlier run")
    }

    result = save_storm("at 1 bolt 1")
    expect result.exit_code == 3
      and result.stderr.contains("frame-00002.ppm")
      and result.stdout == ""
    expect read_file("out/tally.txt") is none and read_file("out/timing.txt") is none
  })
}

test "a folder that has a frame's name keeps what's in it" with scenarios {
  with_tool(() => {
    write_file("show/frame-00002.ppm/notes", "keep\n")
    result = run_storm(market_town, "at 1 bolt 1\n", "--grid 40 --size 160 --out show")
    expect result.exit_code == 3 and result.stdout == ""
    expect result.stderr.contains("frame-00002.ppm")
    expect read_file("show/frame-00002.ppm/notes") == "keep\n"
  })
}

test "a storm removes nothing that it couldn't replace, and exits with 3" with scenarios {
  name = each("frame-00002.ppm", "thunder.wav")
  obstacle = each("folder", "link", "broken link", "read-only")
  path: Path = "out/{name}"
  with_tool(() => {
    write_file("out/kept", "earlier")
    before = scenarios.main_host().run_function(() => {
      match obstacle {
        "folder" => io.make_folders(path)
        "link" => file_details.make_symlink("kept", path)
        "broken link" => file_details.make_symlink("missing", path)
        else => {
          io.save(path, "earlier")
          file_details.chmod(path, 0o444)
        }
      }

      file_details.metadata(path, follow: false)
    })

    result = save_storm("at 1 bolt 1")
    expect result.exit_code == 3 and result.stderr.contains(name)
    after = scenarios.main_host().run_function(() => file_details.metadata(path, follow: false))
    expect before is not none and after == before and read_file("out/kept") == "earlier"
  })
}

test "an interrupted storm leaves no frames or sound of the one before it" with scenarios {
  set_time_limit(120s)
  command = "village {small} --storm sheet --loop 20"
  with_tool(() => {
    expect save_storm("at 1 flashes 3 bolt 1", "--loop 20").exit_code == 0
    write_file("sheet", "at 0.4 flashes 3 bolt 2")
    expect run_command("{command} -o whole").exit_code == 0

    scenarios.set_disk_fault(:slow(100ms))
    process = scenarios.start_command("{command} -o out")
    while read_file_bytes("out/frame-00021.ppm") != saved("whole/frame-00021.ppm") {
      expect process.wait_for_exit(100ms) is none
    }

    process.signal(:int)
    expect process.wait_for_exit(1s) == 130
    for frame in 0..500 {
      expected = if frame <= 21 { read_file_bytes(frame_path("whole", frame)) } else { none }
      expect read_file_bytes(frame_path("out", frame)) == expected
    }

    expect read_file_bytes("out/thunder.wav") is none and read_file("out/timing.txt") is none
  })
}

// The files that a player would take from a folder, in the order of their names.
data Show { frames: List<(Text, List<u8>)>, sound: List<u8>?, timing: Text? }

fn show_in(folder: Str) -> Show {
  paths = scenarios.main_host().edit_disk(disk => disk.files.keys()).sorted()
  Show {
    frames: paths.filter_map(path => (Text(try path.strip_prefix("{folder}/frame-")), saved(path))),
    sound: read_file_bytes("{folder}/thunder.wav"),
    timing: read_file("{folder}/timing.txt"),
  }
}

// Says whether this has a whole storm's first frames, with its sound and timing only beside them
// all.
fn Show.is_start_of(self, whole: Show) -> Bool {
  is_whole = @frames.size == whole.frames.size
  @frames == whole.frames.first_items(@frames.size)
    and (@sound is none or (is_whole and @sound == whole.sound))
    and (@timing is none or (is_whole and @timing == whole.timing))
}

// Its pictures have another size than the first storm's, so no frame could be from both.
const second_storm = "village --grid 4 --size 4 --storm sheet --fps 24"

// Plays a storm into the folder `out`, and a second one elsewhere.
fn two_storms(second_length: Str) -> [Show; 2] {
  expect save_storm("at 1 flashes 3 bolt 1", "--fps 24 --loop 3").exit_code == 0
  write_file("sheet", "at 0.4 flashes 3 bolt 2")
  expect run_command("{second_storm} --loop {second_length} -o whole").exit_code == 0
  [show_in("out"), show_in("whole")]
}

test "at every moment of a run, its folder holds the start of one storm" with scenarios {
  set_time_limit(120s)
  (length, frame_count) = each(("3", 72), ("3.5", 84))
  with_tool(() => {
    storms = two_storms(length)
    scenarios.set_disk_fault(:slow(100ms))
    process = scenarios.start_command("{second_storm} --loop {length} -o out")
    while process.wait_for_exit(100ms) is none {
      left = show_in("out")
      expect storms.any(whole => left.is_start_of(whole))
    }

    expect show_in("out") == storms[1] and storms[1].frames.size == frame_count
  })
}

test "a kill, a power cut or a bad disk leaves the start of one storm" with scenarios {
  set_time_limit(120s)
  with_tool(() => {
    storms = two_storms("3")
    result = simulate(() => run_command("{second_storm} --loop 3 -o out"))
    left = show_in("out")
    expect storms.any(whole => left.is_start_of(whole))
    expect result.exit_code != 0 or left == storms[1]
  })
}
