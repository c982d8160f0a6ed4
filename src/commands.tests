// Scenes and helpers for the tests that run the whole command, inside main.tests's `with_tool`.
import server/scenarios { CommandResult, read_file_bytes, run_command, write_file }

pub const village = """
  backdrop 16 12
  cloud 8,11
  roof Barn: 1,3 6,3
  rod Pole: 12,5
  """

pub const market_town = """
  backdrop 160 90
  cloud 80,85
  roof Barn: 5,10 25,20 45,10
  spire St Anne's: 56,37 wide 8 tall 16
  roof Town hall: 95,16 108,26 121,16
  rod Town hall rod: 108,38
  roof Mill: 135,13 160,13
  rod Mill rod: 150,34
  rod Cellar pipe: 25,4
  """

// Spells out market_town's whole tally, given the bolts of just the objects that were struck.
pub fn market_tally(struck: [(Str, List<Int>)]) -> Text {
  var text = "object         kind    strikes  bolts\n"
  for row in [
    "Barn           roof  ",
    "St Anne's      spire ",
    "Town hall      roof  ",
    "Town hall rod  rod   ",
    "Mill           roof  ",
    "Mill rod       rod   ",
    "Cellar pipe    rod   ",
    "open ground    ground",
  ] {
    bolts = struck.first_where(((name, _)) => name == row.cut_text("  ").0)?.1 else []
    listed = bolts.map(number => "{number}").join(" ")
    line = row + "{bolts.size}".pad_start(9) + "  {listed}"
    text.add("{line.trim_end()}\n")
  }

  text
}

pub fn storm_printout(timing: Str, strikes: Str) -> CommandResult {
  CommandResult { stdout: "{timing}\n\n{strikes}" }
}

// These options keep a run that saves pictures quick.
pub const small = "--grid 16 --size 32"

// Runs the command on a scene, which goes in the file `town`.
pub fn run_scene(town: Str, options: Str) -> CommandResult {
  write_file("town", town)
  run_command("town {options}".trim())
}

// The same, with cues, which go in the file `sheet`. It saves nothing unless the options say to.
pub fn run_storm(town: Str, cues: Str, options: Str = "") -> CommandResult {
  write_file("sheet", cues)
  run_scene(town, "--storm sheet {options}")
}

// Saves a small storm over the village in the folder `out`.
pub fn save_storm(cues: Str, options: Str = "") -> CommandResult {
  run_storm(village, cues, "{small} -o out {options}")
}

pub fn all_files() -> Map<Text, List<u8>> { scenarios.main_host().edit_disk(disk => disk.files) }

pub fn saved(path: Str) -> List<u8> { read_file_bytes(path) else panic("{path} is missing") }

pub fn frame_path(folder: Str, frame: Int) -> Text { "{folder}/frame-{frame.zero_pad(5)}.ppm" }

pub fn saved_frame(frame: Int) -> List<u8> { saved(frame_path("out", frame)) }

pub fn saved_sound(folder: Str = "out") -> List<i16> {
  file = saved("{folder}/thunder.wav")
  List.filled_by(
    (file.size - 44) / 2,
    at => i16.wrap(file.le16(44 + 2 * at) else panic("it's there")),
  )
}
