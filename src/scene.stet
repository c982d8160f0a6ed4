// Reads a scene file, whose measurements are in any one unit, and lays it on the grid.
import ./grid { Grid, Point, Span }
import ./lines { Mistake, numbered_lines, split_word }
import ./names
import ./skyline { Kind, Object, Skyline }

pub data Scene { backdrop: Backdrop, skyline: Skyline, start: Point }
  where skyline.grid.has(start) and not skyline.is_grounded(start)

pub table Problem | message: Str {
  unknown_word    | "expected a line that begins with cloud, roof, spire or rod"
  bad_backdrop    | "a scene begins with `backdrop WIDTH HEIGHT`, both above 0"
  too_narrow      | "the backdrop's shorter side is under two steps of the grid, so raise --grid"
  bad_cloud       | "expected `cloud X,Y`"
  bad_roof        | "expected `roof NAME: X,Y X,Y ...`, with two points or more"
  bad_spire       | "expected `spire NAME: X,Y wide WIDTH tall HEIGHT`, with sizes above 0"
  bad_rod         | "expected `rod NAME: X,Y`"
  bad_point       | "expected a point such as 120,45.5, with no space in it"
  off_backdrop    | "this reaches beyond the edge of the backdrop"
  overhang        | "a roof's points have to run from left to right"
  name_taken      | "another object has this name"
  second_cloud    | "a scene has only one cloud line"
  no_cloud        | "the scene needs a starting place, such as `cloud 800,840`"
  grounded_cloud  | "the starting place has to be in the open air, above the skyline"
}

fn Problem.at(self, line: Int?) -> Mistake { Mistake { line, message: @message } }

// A place in the designer's own units.
data Place { x: F64, y: F64 }

pub data Backdrop { width: F64, height: F64, grid: Grid }

// A spire's right side is a sum, and rounding can take it this far past an edge that it's just on.
const right_edge = 1.0 + 4.0 * F64.epsilon()

fn Backdrop.nearest_point(self, place: Place) -> Point {
  if not (0.0 <= place.x and place.x / @width <= right_edge and 0.0 <= place.y <= @height) {
    fail Problem.off_backdrop
  }

  Point {
    x: nearest_step(place.x / @width, @grid.width),
    y: nearest_step(place.y / @height, @grid.height),
  }
}

fn nearest_step(share: F64, steps: Span) -> Int {
  (share * F64(steps)).round().to_int(0, steps) else panic("a share is from 0 to 1")
}

fn parse_length(word: Str) -> F64? {
  length = try word.to_float()
  if length.is_finite() and length > 0.0 { length } else { none }
}

fn parse_place(word: Str) -> Place {
  (x, some(y)) = word.cut(',') else fail Problem.bad_point
  (some(across), some(up)) = (x.to_float(), y.to_float()) else fail Problem.bad_point
  Place { x: across, y: up }
}

fn parse_backdrop(line: Str, steps: Span) -> Backdrop {
  ["backdrop", across, up] = line.words().list() else fail Problem.bad_backdrop
  width = parse_length(across) else fail Problem.bad_backdrop
  height = parse_length(up) else fail Problem.bad_backdrop
  longer = max(width, height)
  grid = Grid {
    width: Span.of(nearest_step(width / longer, steps)) else fail Problem.too_narrow,
    height: Span.of(nearest_step(height / longer, steps)) else fail Problem.too_narrow,
  }

  Backdrop { width, height, grid }
}

fn parse_roof(words: [Str]) -> List<Place> {
  if words.size < 2 { fail Problem.bad_roof }
  outline = words.map(word => parse_place(word))
  for index in 1..outline.size {
    if outline[index].x < outline[index - 1].x { fail Problem.overhang }
  }

  outline
}

fn parse_spire(words: [Str]) -> List<Place> {
  [at, "wide", across, "tall", up] = words else fail Problem.bad_spire
  tip = parse_place(at)
  width = parse_length(across) else fail Problem.bad_spire
  height = parse_length(up) else fail Problem.bad_spire
  eaves = tip.y - height
  [Place { x: tip.x - width / 2.0, y: eaves }, tip, Place { x: tip.x + width / 2.0, y: eaves }]
}

fn parse_rod(words: [Str]) -> List<Place> {
  [tip] = words else fail Problem.bad_rod
  [parse_place(tip)]
}

// The words that begin an object's line, each with the problem that shows the line's whole form.
table Keyword | kind: Kind | malformed: Problem {
  roof        | :roof      | :bad_roof
  spire       | :spire     | :bad_spire
  rod         | :rod       | :bad_rod
}

fn parse_object(first_word: Str, rest: Str, backdrop: Backdrop) -> Object {
  (label, after_colon) = rest.cut_last(':')
  name = label.trim()
  names.check_colons(name)
  keyword = Keyword.from_name(first_word) else fail Problem.unknown_word
  measurements = after_colon else fail keyword.malformed
  if name.is_empty() { fail keyword.malformed }

  words = measurements.words().list()
  places = match keyword {
    :roof => parse_roof(words)
    :spire => parse_spire(words)
    :rod => parse_rod(words)
  }

  outline = places.map(place => backdrop.nearest_point(place))
  Object { name: names.parse(name), kind: keyword.kind, outline }
}

// What has been read so far.
data Draft {
  backdrop: Backdrop,
  objects: List<Object> = [],
  taken_keys: Set<Text> = Set.of([names.key(skyline.ground_name)]),
  cloud: (Int, Point)? = none,  // with the number of its line
}

fn Draft.add(edit self, line_number: Int, line: Str) {
  (keyword, rest) = split_word(line)
  if keyword == "cloud" {
    if @cloud is not none { fail Problem.second_cloud }
    [place] = rest.words().list() else fail Problem.bad_cloud
    @cloud = (line_number, @backdrop.nearest_point(parse_place(place)))
    return
  }

  object = parse_object(keyword, rest, @backdrop)
  if not @taken_keys.add(names.key(object.name)) { fail Problem.name_taken }
  @objects.push(object)
}

// `steps` is the number of the grid's steps along the backdrop's longer side.
pub fn parse(text: Str, steps: Span) -> Scene {
  var draft: Draft? = none
  for (number, line) in numbered_lines(text) {
    {
      if edit draft is some(begun) {
        begun.add(number, line)
      } else {
        draft = Draft { backdrop: parse_backdrop(line, steps) }
      }
    } catch failure {
      message = match failure {
        Problem(problem) => problem.message
        names.Problem(problem) => problem.message
      }

      fail Mistake { line: number, message }
    }
  }

  whole = draft else fail Problem.bad_backdrop.at(none)
  (cloud_line, start) = whole.cloud else fail Problem.no_cloud.at(none)
  town = Skyline.new(whole.backdrop.grid, whole.objects)
  if town.is_grounded(start) { fail Problem.grounded_cloud.at(cloud_line) }
  Scene { backdrop: whole.backdrop, skyline: town, start }
}

// Reads another starting place, such as 800,850, just as the scene's own cloud line would be read.
pub fn Scene.parse_start(self, word: Str) -> Point {
  claim if succeeds { not @skyline.is_grounded(result) }

  start = @backdrop.nearest_point(parse_place(word))
  if @skyline.is_grounded(start) { fail Problem.grounded_cloud }
  start
}
