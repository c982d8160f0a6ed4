// It's small enough to grow all 200 bolts many times over.
fn tiny_yard(cloud: Str) -> Scene {
  scene.parse("backdrop 8 6\ncloud {cloud}\nroof Barn: 0,2 2,2\nrod Pole: 6,2", 8)
}

// Gives each of the endings a cue of its own.
fn numbers_for(endings: [Text], seed: Int = 1) -> List<Int> {
  town = tiny_yard("4,6")
  text = List.filled_by(endings.size, index => "at {index + 1} {endings[index]}").join("\n")
  choose_numbers(sheet.parse(text, town, 25, 4).cues, Weather { town, focus: 1.8, seed })
}

// Lists the bolts that strike an object, from a scene file that has its cloud there.
fn striking(name: Str, cloud: Str, seed: Int = 1) -> List<Int> {
  town = tiny_yard(cloud)
  List.filled_by(200, index => index + 1).filter(number => {
    town.skyline.objects[numbered_bolt(town, 1.8, seed, number).struck].name == name
  })
}

test "a search skips what an earlier cue took, and what any cue names" {
  [a, b, c, d, ..] = striking("Pole", "4,6") else panic("it's often struck")
  expect numbers_for(["bolt {b}", "on Pole", "on Pole", "bolt {a}"]) == [b, c, d, a]
}

test "each starting place has bolts of its own, but they share the numbers" {
  set_time_limit(120s)
  seed = each(1, -5)
  var endings = List<Text>(), expected = List<Int>()
  for (cloud, name) in [("0,5", "Barn"), ("4,6", "Barn"), ("8,6", "Pole"), ("8,6", "open ground")] {
    for number in striking(name, cloud, seed).filter(it => not expected.has(it)).first_items(3) {
      endings.push("from {cloud} on {name}")
      expected.push(number)
    }
  }

  expect expected.size == 12 and numbers_for(endings, seed) == expected
}

test "a search goes as far as bolt 200, and no further" {
  // From just above the pole, every bolt strikes it.
  endings = List.filled(201, Text("from 6,3 on Pole"))
  expect numbers_for(endings[..200]) == List.filled_by(200, index => index + 1)
  expect numbers_for(endings) fails Mistake { line: some(201), .. }
  expect numbers_for(["bolt 201"]) == [201]
}

test "an object that nothing strikes is refused, at its cue's line" {
  expect numbers_for(["on Barn", "from 6,3 on Barn"]) fails Mistake { line: some(2), .. }
}
