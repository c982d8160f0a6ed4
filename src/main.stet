// lightning SCENE [OPTIONS]
//
// Reads a scene, grows its bolts, saves their pictures if there's a folder for them, and prints
// the tally. With --storm, a cue sheet picks the bolts, and says when each is seen and heard.
import cli
import file_details
import io
import system
import ./bolt { Focus, grow_batch, numbered_bolt }
import ./casting { Weather }
import ./channel { Channel }
import ./frames
import ./grid { Span }
import ./picture { Stage }
import ./scene { Scene }
import ./sheet { Loop }
import ./soundtrack
import ./storm { Storm }
import ./tally { Tally }
import ./timeline { Rate }
import ./view { Pixels }

// Bolts grow side by side in batches, so that a long run doesn't keep them all in memory.
const batch_size = 64

const tally_name = "tally.txt"
const timing_name = "timing.txt"
const sound_name = "thunder.wav"

type Count = u32 where it >= 1, "has to be 1 or more"

// Grows lightning above a skyline, and prints a tally of what it strikes.
data Options {
  scene: cli.File,      // the skyline and the starting place
  out: cli.File?,       // the folder for the pictures and the tally. Without it, nothing is saved
  bolts: Count?,        // how many bolts to grow (4 by default)
  first: Count?,        // the first bolt's number, to make one again by itself (1 by default)
  seed: Int = 1,        // another seed gives other bolts
  focus: Focus = 1.8,   // low for a bushy bolt, and high for a nearly straight one
  grid: Span = 320,     // the grid's steps along the backdrop's longer side
  leaders: u16 = 4,     // how many faint frames lead up to each flash
  size: Pixels = 1280,  // a picture's pixels along its longer side
  bolt_only: Bool,      // leave all else black, to project onto the painted backdrop
  storm: cli.File?,     // play this cue sheet, as numbered frames with thunder
  fps: Rate?,           // a storm's frames a second: 24, 25, 30, 50 or 60 (25 by default)
  looped: Loop?,        // make the storm this long, from 3 to 600, to be repeated end to end
}
  where storm is none or (bolts is none and first is none),
    "--bolts and --first can't go with --storm",
    fps is none or storm is not none, "--fps needs --storm",
    looped is none or storm is not none, "--loop needs --storm"

Options is cli.Cli {
  scene as "SCENE",
  out as "-o --out FOLDER",
  bolts as "-n --bolts",
  storm as "--storm SHEET",
  looped as "--loop SECONDS"
}

type BadInput { message: Text }

fn read_input(path: Path) -> Text {
  io.read_text(path) catch e { fail BadInput { message: "{e}" } }
}

fn mistake_at(file: Str, line: Int?, message: Str) -> BadInput {
  place = if line is some(number) { ":{number}" } else { "" }
  BadInput { message: "{file}{place}: {message}" }
}

fn read_scene(options: Options) -> Scene {
  text = read_input(options.scene.path())
  scene.parse(text, options.grid) catch mistake {
    fail mistake_at(options.scene.text(), mistake.line, mistake.problem.message)
  }
}

// Where a run saves, and how it paints.
data Output { folder: Path, scene_file: Path, sheet_file: Path?, stage: Stage, leaders: u16 }

fn Output.path(self, name: Str) -> Path {
  path: Path = "{@folder}/{name}"
  if io.is_same_file(path, @scene_file) {
    fail BadInput { message: "{name} would replace the scene" }
  }

  if @sheet_file is some(file) and io.is_same_file(path, file) {
    fail BadInput { message: "{name} would replace the cue sheet" }
  }

  path
}

// An earlier run's tally goes first, so that it doesn't outlast the pictures that it describes.
fn Output.prepare(self) {
  io.make_folders(@folder)
  io.remove(@path(tally_name))
}

// A bolt's files sort in the order that they're to be shown.
fn Output.save_pictures(self, number: Int, channel: Channel) {
  last = Int(@leaders) + 1
  for position in 1..=last {
    (title, frame) = if position == last {
      ("flash", frames.flash(channel))
    } else {
      ("leader", frames.leader(channel, u16(position), @leaders, @stage.view))
    }

    name = "bolt-{number.zero_pad(3)}-{position.zero_pad("{last}".size)}-{title}.ppm"
    io.save(@path(name), @stage.paint(channel, frame))
  }
}

fn frame_name(frame: Size) -> Text { "frame-{frame.zero_pad(5)}.ppm" }

// Says whether a file is named as a frame that a storm of this length doesn't reach.
fn is_frame_past(name: Str, frame_count: Size) -> Bool {
  digits = name.strip_prefix("frame-")?.strip_suffix(".ppm") else return false
  if digits.is_empty() or not digits.bytes.all(byte => byte.is_digit()) { return false }
  frame = digits.parse_digits(10) else return true  // It's too large even to read.
  frame >= frame_count
}

// Refuses a folder in which the storm would replace an input, or run on into an older one's frames.
fn Output.check_storm(self, frame_count: Size) {
  names = io.list_names(@folder) catch io.Error { reason: :missing, .. } { [] }
  if names.first_where(name => is_frame_past(name, frame_count)) is some(name) {
    fail BadInput { message: "the folder holds {name}, which is past this storm's last frame" }
  }

  for name in [tally_name, timing_name, sound_name] { _ = @path(name) }
  for frame in 0..frame_count { _ = @path(frame_name(frame)) }
}

// Removes a file that's about to be replaced. What a save would refuse to replace, such as a link,
// a folder or a read-only file, stays, and fails here instead.
fn remove_replaced(path: Path) {
  found = file_details.metadata(path, follow: false) else return
  if found.kind is :link { fail io.error(path, :denied) }
  _ = io.open_to_write(path, create: false)
  io.remove(path)
}

// Removes an earlier storm in the reverse of the order that it was saved in. So wherever this is
// cut short, what's left is that storm's start. Each removal is synced, in case of a power cut.
fn Output.clear_storm(self, frame_count: Size) {
  io.remove(@path(timing_name))
  remove_replaced(@path(sound_name))
  for frame in reverse 0..frame_count { remove_replaced(@path(frame_name(frame))) }
}

fn Output.save_frames(self, played: Storm) {
  quiet = played.paint(:quiet, @stage)
  for frame in 0..played.timeline.frame_count() {
    path = @path(frame_name(frame))
    shot = played.timeline.shot(frame)
    if shot is :quiet { io.save(path, quiet) } else { io.save(path, played.paint(shot, @stage)) }
  }
}

// Grows the run's bolts, and saves their pictures if there's an output.
fn tally_and_save_pictures(
  town: Scene,
  options: Options,
  first: Int,
  count: Size,
  output: Output?,
) -> Tally {
  // Each of the run's bolts is in the row of the object that it struck, and nothing else is listed.
  claim if succeeds { result.rows.size == town.skyline.objects.size }
  claim if succeeds {
    every number in first..first + count {
      result.rows[numbered_bolt(town, options.focus, options.seed, number).struck].has(number)
    }
  }

  claim if succeeds { result.rows.sum(row => row.size) == count }

  // A picture shows the bolt that was tallied under its number.
  claim before Output.save_pictures(_, number, channel) {
    identical(channel, numbered_bolt(town, options.focus, options.seed, number).channel)
  }

  var strikes = Tally.new(town.skyline.objects.size)
  end = first + count
  var next = first
  while next < end {
    invariant first <= next <= end and strikes.rows.size == town.skyline.objects.size
    invariant strikes.rows.sum(row => row.size) == next - first

    batch = grow_batch(town, options.focus, options.seed, next, min(batch_size, end - next))
    for offset, grown in batch {
      invariant strikes.rows.sum(row => row.size) == next + offset - first
      invariant every number in first..next + offset {
        strikes.rows[numbered_bolt(town, options.focus, options.seed, number).struck].has(number)
      }

      strikes.record(next + offset, grown.struck)
      if output is some(folder) { folder.save_pictures(next + offset, grown.channel) }
    }

    next += batch.size
  }

  strikes
}

fn run_without_storm(town: Scene, options: Options, output: Output?) -> Text {
  if output is some(folder) { folder.prepare() }

  strikes =
    tally_and_save_pictures(town, options, options.first else 1, options.bolts else 4, output)
  report = strikes.report(town.skyline.objects)
  if output is some(folder) { io.save(folder.path(tally_name), report) }
  report
}

fn play_storm(town: Scene, options: Options, sheet_file: Path, output: Output?) -> Text {
  // No file changes until the folder has been checked, and every cue has its bolt.
  claim before io.make_folders(_) { Output.check_storm returned _ and Storm.new returned _ }
  claim before io.remove(_, _) { Output.check_storm returned _ and Storm.new returned _ }
  claim before io.save(_, _, _) { Output.check_storm returned _ and Storm.new returned _ }
  claim before io.open_to_write(_, _, _) { Output.check_storm returned _ and Storm.new returned _ }
  claim never uses files except [files.read, io.make_folders, io.remove, io.save, io.open_to_write]

  text = read_input(sheet_file)
  cues = sheet.parse(text, town, options.fps else 25, options.leaders, options.looped?.time)
  if output is some(folder) { folder.check_storm(cues.timeline.frame_count()) }

  played = Storm.new(cues, Weather { town, focus: options.focus, seed: options.seed })
  objects = town.skyline.objects
  timing = played.timing_report(objects)
  strikes = played.tally(objects.size).report(objects)
  if output is some(folder) {
    folder.prepare()
    folder.clear_storm(played.timeline.frame_count())
    folder.save_frames(played)
    io.save(folder.path(sound_name), soundtrack.wav(played.sound()))
    io.save(folder.path(timing_name), timing)
    io.save(folder.path(tally_name), strikes)
  }

  "{timing}\n{strikes}"
}

fn run(options: Options) {
  town = read_scene(options)
  output = options.out.map(out => Output {
    folder: out.path(),
    scene_file: options.scene.path(),
    sheet_file: options.storm?.path(),
    stage: Stage.new(town, options.size, options.bolt_only),
    leaders: options.leaders,
  })

  report = if options.storm is some(file) {
    play_storm(town, options, file.path(), output) catch sheet.Mistake(mistake) {
      fail mistake_at(file.text(), mistake.line, mistake.message)
    }
  } else {
    run_without_storm(town, options, output)
  }

  io.with_stdout(add => add(report))
}

fn report_error(exit_code: u8, message: Str) -> u8 {
  io.report(exit_code, "lightning: {system.unquoted_line(message)}")
}

fn main() -> u8 {
  options = cli.read<Options>("lightning") catch e { return cli.report(e) }
  run(options) catch failure {
    return match failure {
      BadInput(bad) => report_error(2, bad.message)
      io.Error(e) => report_error(3, "{e}")
    }
  }

  0
}
