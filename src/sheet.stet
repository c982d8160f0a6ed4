// Reads a cue sheet, and lays its cues out in time.
import ./grid { Point }
import ./lines { Mistake, numbered_lines, split_word }
import ./names
import ./scene { Scene }
import ./skyline { is_exposed }
import ./timeline { Clash, Delay, FlashCount, LoopTime, Pace, Rate, Time, Timeline }

// `on` holds an object's position in the skyline.
pub type Choice = bolt(number: Int) | on(object: Size)

pub data Cue { line: Int, start: Point, choice: Choice }

// The timeline has a timing for each cue, in the same order.
pub data Sheet { cues: List<Cue>, timeline: Timeline }

table Problem    | message: Str {
  bad_time       | "a cue begins with `at SECONDS`, from 0 to 600, with up to three decimals"
  bad_flashes    | "expected `flashes 1`, 2 or 3"
  bad_thunder    | "expected `thunder SECONDS`, from 0 to 10, with up to three decimals"
  bad_bolt       | "expected `bolt NUMBER`, from 1 up, and nothing after it"
  bad_word       | "expected from, flashes or thunder, and last `bolt NUMBER` or `on NAME`"
  repeated_word  | "from, flashes and thunder can each be given only once"
  unknown_object | "the scene has no object of this name"
  hidden_object  | "this object is hidden: none of it is next to open air, so no bolt can strike it"
  number_taken   | "an earlier cue names this bolt"
  no_cues        | "the sheet needs a cue, such as `at 2 bolt 1`"
}

// Reads seconds as thousandths. A float would put some times on the wrong side of a half frame.
fn parse_seconds(word: Str) -> Int? {
  (whole, fraction) = word.cut('.')
  decimals = fraction else ""
  if decimals.size > 3 or whole.size + decimals.size == 0 { return none }
  "{whole}{decimals.pad_end(3, '0')}".parse_digits(10)
}

fn parse_time(word: Str) -> Time? { Time.of(try parse_seconds(word)) }
fn parse_delay(word: Str) -> Delay? { Delay.of(try parse_seconds(word)) }
fn parse_flashes(word: Str) -> FlashCount? { FlashCount.of(try word.parse_digits(10)) }

// A loop's length on the command line, which is written as a cue's time is.
pub data Loop { time: LoopTime }

pub Loop is Shown {
  fn text(self) -> Text { "{@time / 1000}.{(@time % 1000).zero_pad(3)}" }
}

pub Loop is FromText {
  misfit = "has to be seconds, from 3 to 600, with up to three decimals"
  fn read(text: Str) -> Loop? { Loop { time: try LoopTime.of(try parse_seconds(text)) } }
}

fn find_object(name: Str, town: Scene) -> Size? {
  wanted = names.key(name)
  town.skyline.objects.find_where(object => names.key(object.name) == wanted)
}

fn parse_target(name: Str, town: Scene) -> Size {
  // An object of the scene is refused just if it's hidden.
  claim succeeds == (find_object(name, town) is some(object) and is_exposed(town.skyline, object))

  object = find_object(name, town) else fail Problem.unknown_object
  if town.skyline.hides(object) { fail Problem.hidden_object }
  object
}

fn parse_choice(keyword: Str, rest: Str, town: Scene) -> Choice {
  match keyword {
    "bolt" => {
      number = rest.parse_digits(10) else fail Problem.bad_bolt
      if number < 1 { fail Problem.bad_bolt }
      :bolt(number)
    }
    "on" if not rest.is_empty() => :on(parse_target(rest, town))
    else => fail Problem.bad_word
  }
}

spec fn is_on_hidden(cue: Cue, town: Scene) -> Bool {
  cue.choice is :on(object) and not is_exposed(town.skyline, object)
}

fn parse_cue(line_number: Int, line: Str, town: Scene) -> (Cue, Pace) {
  claim if succeeds { not is_on_hidden(result.0, town) }

  ("at", after_at) = split_word(line) else fail Problem.bad_time
  (time, after_time) = split_word(after_at)
  var pace = Pace { at: parse_time(time) else fail Problem.bad_time }
  var start = town.start, given = List<Str>(), rest = after_time
  loop {
    (keyword, after_keyword) = split_word(rest)
    (value, after_value) = split_word(after_keyword)
    if given.has(keyword) { fail Problem.repeated_word }
    match keyword {
      "from" => start = town.parse_start(value)
      "flashes" => pace.flashes = parse_flashes(value) else fail Problem.bad_flashes
      "thunder" => pace.thunder = parse_delay(value) else fail Problem.bad_thunder
      else => {
        choice = parse_choice(keyword, after_keyword, town)
        return (Cue { line: line_number, start, choice }, pace)
      }
    }

    given.push(keyword)
    rest = after_value
  }
}

// Says whether any of the cues asks for this bolt by its number.
pub fn is_named(cues: [Cue], number: Int) -> Bool { cues.any(cue => cue.choice == :bolt(number)) }

fn Sheet.add(edit self, line_number: Int, line: Str, town: Scene) {
  (cue, pace) = parse_cue(line_number, line, town)
  if cue.choice is :bolt(number) and is_named(@cues, number) { fail Problem.number_taken }
  @timeline.add(pace)
  @cues.push(cue)
}

pub fn parse(
  text: Str,
  town: Scene,
  rate: Rate,
  leaders: u16,
  loop_time: LoopTime? = none,
) -> Sheet {
  // No cue sets off a search for a hidden object.
  claim if succeeds {
    every cue in result.cues { not is_on_hidden(cue, town) }
  }

  var sheet = Sheet { cues: [], timeline: Timeline.new(rate, leaders, loop_time) }
  for (number, line) in numbered_lines(text) {
    sheet.add(number, line, town) catch failure {
      message = match failure {
        Problem(problem) => problem.message
        scene.Problem(problem) => problem.message
        Clash(clash) => clash.message
      }

      fail Mistake { line: number, message }
    }
  }

  if sheet.cues.is_empty() {
    fail Mistake { line: none, message: Problem.no_cues.message }
  }

  sheet
}
