fn object(name: Str, kind: Kind, outline: [(Int, Int)]) -> Object {
  Object { name, kind, outline: outline.map(((x, y)) => Point { x, y }) }
}

fn Skyline.name_at(self, x: Int, y: Int) -> Text {
  if @owner(Point { x, y }) is some(index) { @objects[index].name } else { "air" }
}

test "a slope is rounded down, and a wall reaches its upper end" {
  house = object("house", :roof, [(1, 2), (4, 6), (4, 3), (6, 3)])
  expect List.filled_by(8, x => house.top(x)) == [none, 2, 3, 4, 6, 3, 3, none]
}

test "a rod is only the part above its roof, whichever is listed first" {
  var built: List<Object> = [object("hall", :roof, [(2, 4), (6, 4)]), object("rod", :rod, [(6, 8)])]
  if each(false, true) { built.reverse() }
  skyline = Skyline.new(Grid { width: 10, height: 10 }, built)
  expect [9, 8, 5, 4, 1, 0].map(y => skyline.name_at(6, y))
    == ["air", "rod", "rod", "hall", "hall", "open ground"]
  expect skyline.name_at(7, 1) == "air"
  expect (skyline.top(5), skyline.top(6), skyline.top(7)) == (4, 8, 0)
}

test "of two roofs that meet at one height, the first has the shared point" {
  skyline = Skyline.new(Grid { width: 10, height: 10 }, [
    object("west", :roof, [(0, 4), (5, 4)]),
    object("east", :roof, [(5, 4), (10, 4)]),
  ])
  expect [4, 5, 6].map(x => skyline.name_at(x, 4)) == ["west", "west", "east"]
}

test "an object that's hidden inside another has no point that a bolt can reach" {
  var built: List<Object> = [
    object("hall", :roof, [(1, 5), (5, 7), (9, 5)]),
    object("shed", :roof, [(2, 2), (8, 4)]),
    object("rod", :rod, [(5, 5)]),
  ]
  if each(false, true) { built.reverse() }
  skyline = Skyline.new(Grid { width: 10, height: 10 }, built)
  var reachable = Set<Text>()
  for x in 0..=10 {
    for y in skyline.top(x) + 1..=10 {
      for near in skyline.grid.neighbors(Point { x, y }) {
        reachable.add(skyline.name_at(near.x, near.y))
      }
    }
  }

  expect reachable == Set.of(["air", "hall", "open ground"])
}

// A bolt still meets the spire first, as impact.tests shows.
test "where a spire is one point wide, a shorter rod inside it has its sides" {
  skyline = Skyline.new(Grid { width: 10, height: 10 }, [
    object("spire", :spire, [(3, 1), (5, 9), (7, 1)]),
    object("rod", :rod, [(5, 8)]),
  ])
  expect [4, 5, 6].map(x => skyline.name_at(x, 8)) == ["air", "rod", "air"]
  expect skyline.name_at(5, 9) == "spire"
}
