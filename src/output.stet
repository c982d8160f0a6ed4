// Takes care of the folder that a run saves in: what its files are called, which of them may be
// replaced, and in what order.
import file_details
import io
import ./channel { Channel }
import ./frames
import ./picture { Stage }
import ./soundtrack
import ./storm { Storm }

const tally_name = "tally.txt"
const timing_name = "timing.txt"
const sound_name = "thunder.wav"

// Where a run saves, and how it paints.
pub data Output { folder: Path, scene_file: Path, sheet_file: Path?, stage: Stage, leaders: u16 }

// Says why a run is refused the folder that it was given.
pub data WrongFolder { message: Text }

fn Output.refuse_if_input(self, name: Str) {
  path: Path = "{@folder}/{name}"
  if io.is_same_file(path, @scene_file) {
    fail WrongFolder { message: "{name} would replace the scene" }
  }

  if @sheet_file is some(file) and io.is_same_file(path, file) {
    fail WrongFolder { message: "{name} would replace the cue sheet" }
  }
}

// Every save and removal gets its path from here, so that none can reach the scene or the sheet.
fn Output.path_or_refuse(self, name: Str) -> Path {
  @refuse_if_input(name)
  "{@folder}/{name}"
}

// An earlier run's tally goes first, so that it doesn't outlast the pictures that it describes.
pub fn Output.prepare_for_pictures(self) {
  io.make_folders(@folder)
  io.remove(@path_or_refuse(tally_name))
}

// A bolt's files sort in the order that they're to be shown.
pub fn Output.save_pictures(self, number: Int, channel: Channel) {
  last = Int(@leaders) + 1
  for position in 1..=last {
    (title, frame) = if position == last {
      ("flash", frames.flash(channel))
    } else {
      ("leader", frames.leader(channel, u16(position), @leaders, @stage.view))
    }

    name = "bolt-{number.zero_pad(3)}-{position.zero_pad("{last}".size)}-{title}.ppm"
    io.save(@path_or_refuse(name), @stage.paint(channel, frame))
  }
}

pub fn Output.save_tally(self, strikes: Str) { io.save(@path_or_refuse(tally_name), strikes) }

fn frame_name(frame: Size) -> Text { "frame-{frame.zero_pad(5)}.ppm" }

// Says whether a file is named as a frame that a storm of this length doesn't reach.
fn is_frame_past(name: Str, frame_count: Size) -> Bool {
  digits = name.strip_prefix("frame-")?.strip_suffix(".ppm") else return false
  if digits.is_empty() or not digits.bytes.all(byte => byte.is_digit()) { return false }
  frame = digits.parse_digits(10) else return true  // It's too large even to read.
  frame >= frame_count
}

// Refuses a folder in which the storm would replace an input, or run on into an older one's frames.
pub fn Output.check_storm(self, frame_count: Size) {
  names = io.list_names(@folder) catch io.Error { reason: :missing, .. } { [] }
  if names.first_where(name => is_frame_past(name, frame_count)) is some(name) {
    fail WrongFolder { message: "the folder holds {name}, which is past this storm's last frame" }
  }

  for name in [tally_name, timing_name, sound_name] { @refuse_if_input(name) }
  for frame in 0..frame_count { @refuse_if_input(frame_name(frame)) }
}

// Saves a storm in place of any earlier one, in a folder that has passed `check_storm`.
//
// The order here keeps the two apart, since a mix of their frames could flash too fast. All of the
// earlier storm is removed before anything is saved, in the reverse of the order of saving. So
// wherever this is cut short, what's left is the start of one storm. Each step is synced, in case
// of a power cut.
pub fn Output.replace_storm(self, played: Storm, timing: Str, strikes: Str) {
  io.make_folders(@folder)

  // These two say that a storm is finished, so a run that fails mustn't leave them behind. They go
  // even if they're links or read-only, which `remove_replaced` would keep.
  io.remove(@path_or_refuse(tally_name))
  io.remove(@path_or_refuse(timing_name))

  remove_replaced(@path_or_refuse(sound_name))
  for frame in reverse 0..played.timeline.frame_count() {
    remove_replaced(@path_or_refuse(frame_name(frame)))
  }

  @save_frames(played)
  io.save(@path_or_refuse(sound_name), soundtrack.wav(played.sound()))
  io.save(@path_or_refuse(timing_name), timing)
  @save_tally(strikes)
}

// Removes a file that's about to be replaced. What a save would refuse to replace, such as a link,
// a folder or a read-only file, stays, and fails here instead.
fn remove_replaced(path: Path) {
  found = file_details.metadata(path, follow: false) else return
  if found.kind is :link { fail io.error(path, :denied) }
  _ = io.open_to_write(path, create: false)
  io.remove(path)
}

fn Output.save_frames(self, played: Storm) {
  quiet = played.paint(:quiet, @stage)
  for frame in 0..played.timeline.frame_count() {
    path = @path_or_refuse(frame_name(frame))
    shot = played.timeline.shot(frame)
    if shot is :quiet { io.save(path, quiet) } else { io.save(path, played.paint(shot, @stage)) }
  }
}
