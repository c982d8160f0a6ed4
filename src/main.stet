// lightning SCENE [OPTIONS]
//
// Reads a scene, grows its bolts and prints the tally.
import cli
import io
import parallel
import random
import system
import ./bolt { Bolt, Focus }
import ./grid { Span }
import ./scene { Mistake, Scene }
import ./tally { Tally }

// Bolts grow side by side in batches, so that a long run doesn't keep them all in memory.
const batch_size = 64

type Count = u32 where it >= 1, "has to be 1 or more"

// Grows lightning above a skyline, and prints a tally of what it strikes.
data Options {
  scene: cli.File,     // the skyline and the starting place
  bolts: Count = 4,    // how many bolts to grow
  first: Count = 1,    // the first bolt's number, to make one again by itself
  seed: Int = 1,       // another seed gives other bolts
  focus: Focus = 2.5,  // from 1, for a bushy bolt, to 8, for a nearly straight one
  grid: Span = 320,    // the grid's steps along the backdrop's longer side
}

Options is cli.Cli { scene as "SCENE", bolts as "-n --bolts" }

// The ways that a run can fail. Each one holds the message for the user.
type Failure = bad_input(Text) | write_failed(Text)

fn read_scene(options: Options) -> Scene {
  text = io.read_text(options.scene.path()) catch e { fail Failure.bad_input("{e}") }
  scene.parse(text, options.grid) catch mistake {
    place = if mistake.line is some(line) { ":{line}" } else { "" }
    fail Failure.bad_input("{options.scene.text()}{place}: {mistake.problem.message}")
  }
}

// Each bolt has random numbers of its own, so it's the same whichever others are grown with it.
fn grow_bolts(town: Scene, focus: Focus, seed: Int, first: Int, count: Size) -> List<Bolt> {
  parallel.filled_by(count, offset => {
    var rng = random.stream(seed, first + offset)
    bolt.grow(town, focus, edit rng)
  })
}

fn run(options: Options) {
  town = read_scene(options)
  var strikes = Tally.new(town.skyline.objects.size)
  end = Int(options.first) + Int(options.bolts)
  for first in Int(options.first)..end by batch_size {
    batch = grow_bolts(town, options.focus, options.seed, first, min(batch_size, end - first))
    for offset, grown in batch { strikes.record(first + offset, grown.struck) }
  }

  report = strikes.report(town.skyline.objects)
  io.with_stdout(add => add(report)) catch e { fail Failure.write_failed("{e}") }
}

fn report_error(exit_code: u8, message: Str) -> u8 {
  io.report(exit_code, "lightning: {system.unquoted_line(message)}")
}

fn main() -> u8 {
  options = cli.read<Options>("lightning") catch e { return cli.report(e) }
  run(options) catch failure {
    return match failure {
      :bad_input(message) => report_error(2, message)
      :write_failed(message) => report_error(3, message)
    }
  }

  0
}
