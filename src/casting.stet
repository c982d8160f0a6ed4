// Finds the number of the bolt that plays each cue. Nothing is aimed: a cue that wants an object
// struck gets one of the numbered bolts that strike it anyway.
import parallel
import ./bolt { Bolt, Focus, numbered_bolt }
import ./grid { Point }
import ./lines { Mistake }
import ./scene { Scene }
import ./sheet { Cue, is_named }

const last_searched = 200

// This many bolts are tried side by side. More would mostly be wasted on an early find.
const batch_size = 8

// All that a storm's bolts have in common.
pub data Weather { town: Scene, focus: Focus, seed: Int }

// Returns the bolt that the scene would give with its starting place there.
pub fn Weather.grow(self, start: Point, number: Int) -> Bolt {
  numbered_bolt(Scene { ..@town, start }, @focus, @seed, number)
}

// Remembers what the bolts that were tried struck, since many cues may search the same ones.
type Search { weather: Weather, known: Map<(Point, Int), Size> }
  claim every key, object in @known { object == @weather.grow(key.0, key.1).struck }

fn Search.struck(edit self, start: Point, number: Int) -> Size {
  claim result == @weather.grow(start, number).struck

  if @known.get((start, number)) is some(object) { return object }

  weather = @weather
  batch = parallel.filled_by(batch_size, offset => weather.grow(start, number + offset).struck)
  for offset, object in batch { @known[(start, number + offset)] = object }
  batch[0]
}

// `taken` has the numbers of the cues before this one.
spec fn is_free(number: Int, cues: [Cue], taken: [Int]) -> Bool {
  1 <= number <= 200 and not taken.has(number) and every cue in cues { cue.choice != :bolt(number) }
}

fn Search.lowest(edit self, start: Point, object: Size, cues: [Cue], taken: [Int]) -> Int? {
  claim if result is some(number) {
    is_free(number, cues, taken) and @weather.grow(start, number).struck == object
  }

  // It passes over no free bolt that strikes the object, and gives up only if there's none.
  claim every lower in 1..(result else 201) {
    if is_free(lower, cues, taken) { @weather.grow(start, lower).struck != object }
  }

  for number in 1..=last_searched {
    if is_named(cues, number) or taken.has(number) { continue }
    if @struck(start, number) == object { return number }
  }

  none
}

pub fn choose_numbers(cues: [Cue], weather: Weather) -> List<Int> {
  claim if succeeds { result.size == cues.size }
  claim if succeeds {
    every index, cue in cues {
      match cue.choice {
        :bolt(named) => result[index] == named
        :on(object) => is_free(result[index], cues, result[..index])
          and weather.grow(cue.start, result[index]).struck == object
          and every lower in 1..result[index] {
            if is_free(lower, cues, result[..index]) {
              weather.grow(cue.start, lower).struck != object
            }
          }
      }
    }
  }

  var search = Search { weather, known: Map() }, numbers = List<Int>()
  for cue in cues {
    number = match cue.choice {
      :bolt(named) => named
      :on(object) => search.lowest(cue.start, object, cues, numbers) else fail Mistake {
        line: cue.line,
        message: "no bolt up to {last_searched} strikes this, apart from any that other cues have",
      }
    }

    numbers.push(number)
  }

  numbers
}
