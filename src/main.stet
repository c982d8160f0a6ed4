// lightning SCENE [OPTIONS]
//
// Reads a scene, grows its bolts, saves their pictures if there's a folder for them, and prints
// the tally.
import cli
import io
import system
import ./bolt { Focus, grow_bolts, numbered_bolt }
import ./channel { Channel }
import ./frames
import ./grid { Span }
import ./picture { Stage }
import ./scene { Mistake, Scene }
import ./tally { Tally }
import ./view { Pixels }

// Bolts grow side by side in batches, so that a long run doesn't keep them all in memory.
const batch_size = 64

const tally_name = "tally.txt"

type Count = u32 where it >= 1, "has to be 1 or more"

// Grows lightning above a skyline, and prints a tally of what it strikes.
data Options {
  scene: cli.File,      // the skyline and the starting place
  out: cli.File?,       // the folder for the pictures and the tally. Without it, nothing is saved
  bolts: Count = 4,     // how many bolts to grow
  first: Count = 1,     // the first bolt's number, to make one again by itself
  seed: Int = 1,        // another seed gives other bolts
  focus: Focus = 1.8,   // low for a bushy bolt, and high for a nearly straight one
  grid: Span = 320,     // the grid's steps along the backdrop's longer side
  leaders: u16 = 4,     // how many faint frames lead up to each flash
  size: Pixels = 1280,  // a picture's pixels along its longer side
  bolt_only: Bool,      // leave all else black, to project onto the painted backdrop
}

Options is cli.Cli {
  scene as "SCENE", out as "-o --out FOLDER", bolts as "-n --bolts"
}

type BadInput { message: Text }

fn read_scene(options: Options) -> Scene {
  text = io.read_text(options.scene.path()) catch e { fail BadInput { message: "{e}" } }
  scene.parse(text, options.grid) catch mistake {
    place = if mistake.line is some(line) { ":{line}" } else { "" }
    fail BadInput { message: "{options.scene.text()}{place}: {mistake.problem.message}" }
  }
}

// Where a run saves, and how it paints.
data Output { folder: Path, scene_file: Path, stage: Stage, leaders: u16 }

fn Output.path(self, name: Str) -> Path {
  path: Path = "{@folder}/{name}"
  if io.is_same_file(path, @scene_file) {
    fail BadInput { message: "{name} would replace the scene" }
  }

  path
}

// An earlier run's tally goes first, so that it doesn't outlast the pictures that it describes.
fn Output.prepare(self) {
  io.make_folders(@folder)
  io.remove(@path(tally_name))
}

// A bolt's files sort in the order that they're to be shown.
fn Output.save_pictures(self, number: Int, channel: Channel) {
  last = Int(@leaders) + 1
  for position in 1..=last {
    (title, frame) = if position == last {
      ("flash", frames.flash(channel))
    } else {
      ("leader", frames.leader(channel, u16(position), @leaders, @stage.view))
    }

    name = "bolt-{number.zero_pad(3)}-{position.zero_pad("{last}".size)}-{title}.ppm"
    io.save(@path(name), @stage.paint(channel, frame))
  }
}

// Grows the run's bolts, and saves their pictures if there's an output.
fn run_bolts(town: Scene, options: Options, output: Output?) -> Tally {
  // Each of the run's bolts is in the row of the object that it struck, and nothing else is listed.
  claim if succeeds { result.rows.size == town.skyline.objects.size }
  claim if succeeds {
    every number in Int(options.first)..Int(options.first) + Int(options.bolts) {
      result.rows[numbered_bolt(town, options.focus, options.seed, number).struck].has(number)
    }
  }

  claim if succeeds { result.rows.sum(row => row.size) == options.bolts }

  // A picture shows the bolt that was tallied under its number.
  claim before Output.save_pictures(_, number, channel) {
    identical(channel, numbered_bolt(town, options.focus, options.seed, number).channel)
  }

  var strikes = Tally.new(town.skyline.objects.size)
  end = Int(options.first) + Int(options.bolts)
  var first = Int(options.first)
  while first < end {
    invariant options.first <= first <= end and strikes.rows.size == town.skyline.objects.size
    invariant strikes.rows.sum(row => row.size) == first - options.first

    batch = grow_bolts(town, options.focus, options.seed, first, min(batch_size, end - first))
    for offset, grown in batch {
      invariant strikes.rows.sum(row => row.size) == first + offset - options.first
      invariant every number in Int(options.first)..first + offset {
        strikes.rows[numbered_bolt(town, options.focus, options.seed, number).struck].has(number)
      }

      strikes.record(first + offset, grown.struck)
      if output is some(folder) { folder.save_pictures(first + offset, grown.channel) }
    }

    first += batch.size
  }

  strikes
}

fn run(options: Options) {
  town = read_scene(options)
  output = options.out.map(out => Output {
    folder: out.path(),
    scene_file: options.scene.path(),
    stage: Stage.new(town, options.size, options.bolt_only),
    leaders: options.leaders,
  })

  if output is some(folder) { folder.prepare() }

  report = run_bolts(town, options, output).report(town.skyline.objects)
  if output is some(folder) { io.save(folder.path(tally_name), report) }
  io.with_stdout(add => add(report))
}

fn report_error(exit_code: u8, message: Str) -> u8 {
  io.report(exit_code, "lightning: {system.unquoted_line(message)}")
}

fn main() -> u8 {
  options = cli.read<Options>("lightning") catch e { return cli.report(e) }
  run(options) catch failure {
    return match failure {
      BadInput(bad) => report_error(2, bad.message)
      io.Error(e) => report_error(3, "{e}")
    }
  }

  0
}
