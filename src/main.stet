// lightning SCENE [OPTIONS]
//
// Reads a scene, grows its bolts, saves their pictures if there's a folder for them, and prints
// the tally. With --storm, a cue sheet picks the bolts, and says when each is seen and heard.
import cli
import io
import system
import ./bolt { Focus, grow_batch, numbered_bolt }
import ./casting { Weather }
import ./grid { Span }
import ./lines { Mistake }
import ./output { Output, WrongFolder }
import ./picture { Stage }
import ./scene { Scene }
import ./sheet { Loop }
import ./storm { Storm }
import ./tally { Tally }
import ./timeline { Rate }
import ./view { Pixels }

// Bolts grow side by side in batches, so that a long run doesn't keep them all in memory.
const batch_size = 64

type Count = u32 where it >= 1, "has to be 1 or more"

// Grows lightning above a skyline, and prints a tally of what it strikes.
data Options {
  scene: cli.File,      // the skyline and the starting place
  out: cli.File?,       // the folder for the pictures and the tally. Without it, nothing is saved
  bolts: Count?,        // how many bolts to grow (4 by default)
  first: Count?,        // the first bolt's number, to make one again by itself (1 by default)
  seed: Int = 1,        // another seed gives other bolts
  focus: Focus = 1.8,   // low for a bushy bolt, and high for a nearly straight one
  grid: Span = 320,     // the grid's steps along the backdrop's longer side
  leaders: u16 = 4,     // how many faint frames lead up to each flash
  size: Pixels = 1280,  // a picture's pixels along its longer side
  bolt_only: Bool,      // leave all else black, to project onto the painted backdrop
  storm: cli.File?,     // play this cue sheet, as numbered frames with thunder
  fps: Rate?,           // a storm's frames a second: 24, 25, 30, 50 or 60 (25 by default)
  looped: Loop?,        // make the storm this long, from 3 to 600, to be repeated end to end
}
  where storm is none or (bolts is none and first is none),
    "--bolts and --first can't go with --storm",
    fps is none or storm is not none, "--fps needs --storm",
    looped is none or storm is not none, "--loop needs --storm"

Options is cli.Cli {
  scene as "SCENE",
  out as "-o --out FOLDER",
  bolts as "-n --bolts",
  storm as "--storm SHEET",
  looped as "--loop SECONDS"
}

type BadInput { message: Text }

// Passes a file's text to `work`, and puts the file's name on any mistake that's found in it.
fn with_input<T: Owned, E>(file: cli.File, work: fn(Str) -> T fails Mistake | E) -> T {
  text = io.read_text(file.path()) catch e { fail BadInput { message: "{e}" } }
  work(text) catch Mistake(mistake) {
    place = if mistake.line is some(number) { ":{number}" } else { "" }
    fail BadInput { message: "{file.text()}{place}: {mistake.message}" }
  }
}

// Grows the run's bolts, and saves their pictures if there's an output.
fn tally_and_save_pictures(
  town: Scene,
  options: Options,
  first: Int,
  count: Size,
  destination: Output?,
) -> Tally {
  // Each of the run's bolts is in the row of the object that it struck, and nothing else is listed.
  claim if succeeds { result.rows.size == town.skyline.objects.size }
  claim if succeeds {
    every number in first..first + count {
      result.rows[numbered_bolt(town, options.focus, options.seed, number).struck].has(number)
    }
  }

  claim if succeeds { result.rows.sum(row => row.size) == count }

  // A picture shows the bolt that was tallied under its number.
  claim before Output.save_pictures(_, number, channel) {
    identical(channel, numbered_bolt(town, options.focus, options.seed, number).channel)
  }

  var strikes = Tally.new(town.skyline.objects.size)
  end = first + count
  var next = first
  while next < end {
    invariant first <= next <= end and strikes.rows.size == town.skyline.objects.size
    invariant strikes.rows.sum(row => row.size) == next - first

    batch = grow_batch(town, options.focus, options.seed, next, min(batch_size, end - next))
    for offset, grown in batch {
      invariant strikes.rows.sum(row => row.size) == next + offset - first
      invariant every number in first..next + offset {
        strikes.rows[numbered_bolt(town, options.focus, options.seed, number).struck].has(number)
      }

      strikes.record(next + offset, grown.struck)
      if destination is some(output) { output.save_pictures(next + offset, grown.channel) }
    }

    next += batch.size
  }

  strikes
}

// A run without --storm. Returns what to print.
fn run_without_storm(town: Scene, options: Options, destination: Output?) -> Text {
  if destination is some(output) { output.prepare_for_pictures() }

  strikes =
    tally_and_save_pictures(town, options, options.first else 1, options.bolts else 4, destination)
  report = strikes.report(town.skyline.objects)
  if destination is some(output) { output.save_tally(report) }
  report
}

// A run with --storm. Returns what to print.
fn play_storm(town: Scene, options: Options, sheet_text: Str, destination: Output?) -> Text {
  // No file changes until the folder has been checked, and every cue has its bolt.
  claim before io.make_folders(_) { Output.check_storm returned _ and Storm.new returned _ }
  claim before io.remove(_, _) { Output.check_storm returned _ and Storm.new returned _ }
  claim before io.save(_, _, _) { Output.check_storm returned _ and Storm.new returned _ }
  claim before io.open_to_write(_, _, _) { Output.check_storm returned _ and Storm.new returned _ }
  claim never uses files except [files.read, io.make_folders, io.remove, io.save, io.open_to_write]

  cues = sheet.parse(sheet_text, town, options.fps else 25, options.leaders, options.looped?.time)
  if destination is some(output) { output.check_storm(cues.timeline.frame_count()) }

  played = Storm.new(cues, Weather { town, focus: options.focus, seed: options.seed })
  objects = town.skyline.objects
  timing = played.timing_report(objects)
  strikes = played.tally(objects.size).report(objects)
  if destination is some(output) { output.replace_storm(played, timing, strikes) }

  "{timing}\n{strikes}"
}

fn run(options: Options) {
  town = with_input(options.scene, text => scene.parse(text, options.grid))
  destination = options.out.map(out => Output {
    folder: out.path(),
    scene_file: options.scene.path(),
    sheet_file: options.storm?.path(),
    stage: Stage.new(town, options.size, options.bolt_only),
    leaders: options.leaders,
  })

  report = if options.storm is some(file) {
    with_input(file, text => play_storm(town, options, text, destination))
  } else {
    run_without_storm(town, options, destination)
  }

  io.with_stdout(add => add(report))
}

fn report_error(exit_code: u8, message: Str) -> u8 {
  io.report(exit_code, "lightning: {system.unquoted_line(message)}")
}

fn main() -> u8 {
  options = cli.read<Options>("lightning") catch e { return cli.report(e) }
  run(options) catch failure {
    return match failure {
      BadInput(bad) => report_error(2, bad.message)
      WrongFolder(wrong) => report_error(2, wrong.message)
      io.Error(e) => report_error(3, "{e}")
    }
  }

  0
}
