// Paints what's around the bolt: the storm clouds, and the skyline against them.
import shading { Rgb, Vec2, exp, fract, mix, noise, rgb, saturate, smoothstep, vec2 }
import ./haze { Haze }
import ./scene { Scene }
import ./skyline { Object }
import ./view { View, pixel_center }

const samples_per_pixel = 4

// Lengths here are shares of the picture's longer side.
const rod_radius: F32 = 0.0009
const window_spacing = vec2(0.015, 0.022)

const night = rgb(0.0012, 0.0016, 0.005)
const horizon = rgb(0.010, 0.010, 0.022)
const cloud_color = rgb(0.55, 0.55, 1.0)
const wall_color = rgb(0.0006, 0.0006, 0.0014)
const window_color = rgb(0.30, 0.13, 0.02)

pub type Scenery {
  view: View,
  start: Vec2,
  clouds: Haze,
  roofline: List<F32>,  // the y of the skyline's top, at several places across each pixel
}

pub fn Scenery.new(scene: Scene, view: View) -> Scenery {
  start = view.place(scene.start)
  size = F32(view.size())
  roofline = List.filled_by(view.width * samples_per_pixel, sample => {
    x = (F32(sample) + 0.5) / F32(samples_per_pixel)
    var top = F32(view.height)
    for object in scene.skyline.objects { top = min(top, drawn_top(object, x, view)) }
    top
  })

  clouds = Haze.of(view, place => cloud_brightness(place / size, start.y / size))
  Scenery { view, start, clouds, roofline }
}

// Each point of an outline is also drawn as a thin post, which is all that there is to a rod.
fn drawn_top(object: Object, x: F32, view: View) -> F32 {
  post_radius = max(rod_radius * F32(view.size()), 0.5)
  var top = F32(view.height)
  for index, point in object.outline {
    (left, right) = (view.place(object.outline[max(index - 1, 0)]), view.place(point))
    if (x - right.x).abs() < post_radius { top = min(top, right.y) }
    if left.x <= x < right.x {
      top = min(top, mix(left.y, right.y, (x - left.x) / (right.x - left.x)))
    }
  }

  top
}

fn billows(place: Vec2) -> F32 {
  var sum: F32 = 0.0, weight: F32 = 0.5, at = place * vec2(6, 13)
  for _ in 0..6 {
    sum += weight * noise(at)
    weight *= 0.52
    at = vec2(1.6 * at.x - 1.2 * at.y, 1.2 * at.x + 1.6 * at.y) + 17.0
  }

  sum
}

// The clouds are thick down to the starting place, and thin out below it. Their undersides catch
// the most light.
fn cloud_brightness(place: Vec2, base: F32) -> F32 {
  thickness = billows(place)
  underside = saturate(0.4 + 4.5 * (thickness - billows(place + vec2(0, 0.012))))
  cover = smoothstep(0.0, 0.22, thickness - 0.22 - 2.0 * max(place.y - base, 0.0))
  0.12 * thickness + cover * (0.06 + underside * underside)
}

// Returns the share of a pixel that the skyline leaves open.
pub fn Scenery.openness(self, x: Int, y: Int) -> F32 {
  var open: F32 = 0.0
  for top in @roofline[x * samples_per_pixel..(x + 1) * samples_per_pixel] {
    open += saturate(top - F32(y))
  }

  open / F32(samples_per_pixel)
}

// The clouds are seen from below, so light spreads farther across them than up and down.
fn Scenery.distance(self, place: Vec2, origin: Vec2) -> F32 {
  ((place - origin) * vec2(1, 1.5)).length() / F32(@view.size())
}

// A bolt leaves from a bright patch, even where the clouds happen to be thin.
fn bright_patch(distance: F32) -> F32 { 0.6 * exp(-distance * 45.0) }

// Returns the light from a pixel of the sky and the town, for a bolt that starts at `origin`.
// `flash` is 1 when the bolt is brightest.
pub fn Scenery.light(self, x: Int, y: Int, flash: F32, origin: Vec2) -> Rgb {
  place = pixel_center(x, y)
  distance = @distance(place, origin)
  flash_light = flash * (0.42 * exp(-distance * 6.0) + 3.0 * exp(-distance * 28.0))
  cloud_light = 0.012 + flash_light

  // Only the bolt's share of the light moves with it, so that the quiet sky never jumps.
  var patch = bright_patch(distance)
  if origin != @start {
    patch = mix(bright_patch(@distance(place, @start)), patch, flash_light / cloud_light)
  }

  cloud = @clouds.at(place) + patch
  depth = place.y / F32(@view.height)
  sky = night.mix(horizon, depth * depth) * (1.0 + 1.6 * flash)
    + cloud_color * (cloud * cloud_light)
  (wall_color + window_color * @window_light(place)).mix(sky, @openness(x, y))
}

// A few windows are lit, where there's wall all around them.
fn Scenery.window_light(self, place: Vec2) -> F32 {
  spacing = window_spacing * F32(@view.size())
  cell = place / spacing
  if fract(cell.x) > 0.27 or fract(cell.y) > 0.3 { return 0.0 }

  corner = cell.map(shading.floor) * spacing
  for across in [corner.x - 0.4 * spacing.x, corner.x + 0.7 * spacing.x] {
    sample = (across * F32(samples_per_pixel)).to_int_clamped(0, @roofline.size - 1)
    if corner.y < @roofline[sample] + 0.7 * spacing.y { return 0.0 }
  }

  luck = shading.random(cell.y.to_int_clamped(0, 99) * 100 + cell.x.to_int_clamped(0, 99))
  saturate((luck - 0.8) * 5.0)
}

test "the skyline is drawn where the scene puts it" {
  town = scene.parse("backdrop 20 10\ncloud 9,9\nroof Barn: 2,2 4,4 6,2\nrod Pole: 15,6", 20)
  scenery = Scenery.new(town, View.new(town.skyline.grid, 200))
  expect [(30, 66), (30, 72), (18, 90), (22, 90), (150, 39), (150, 40), (152, 90)].map(
    ((x, y)) => scenery.openness(x, y)
  ) == [1.0, 0.0, 1.0, 0.0, 1.0, 0.5, 1.0]
}
