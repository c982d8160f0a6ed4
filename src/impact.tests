import ./scene

fn name_met(objects: [Str], from: (Int, Int), to: (Int, Int)) -> Text {
  lines = if each(false, true) { objects.reversed().join("\n") } else { objects.join("\n") }
  town = scene.parse("backdrop 10 10\ncloud 0,10\n{lines}", 10).skyline
  met = first_met(town, Point { x: from.0, y: from.1 }, Point { x: to.0, y: to.1 })
  if met is some(index) { town.objects[index].name } else { "air" }
}

test "where a spire is one point wide, a step meets it before a shorter rod inside it" {
  church = ["spire spire: 5,9 wide 4 tall 8", "rod rod: 5,8"]
  expect name_met(church, (each(4, 6), each(7, 8, 9)), (5, 8)) == "spire"
}

test "a step down meets the higher of two slopes that round to the same point" {
  (x, higher) = each((1, "west"), (3, "east"))
  expect name_met(["roof west: 0,5 4,4", "roof east: 0,4 4,5"], (x, 5), (x, 4)) == higher
}

test "a step meets a rod above its roof, and the roof at its foot" {
  (to, name) = each(((8, 5), "rod"), ((8, 4), "rod"), ((8, 3), "hall"), ((7, 5), "air"))
  expect name_met(["roof hall: 6,3 10,3", "rod rod: 8,8"], (7, 4), to) == name
}

test "a step through a hillside doesn't meet the ground under it" {
  expect name_met(["roof hill: 2,0 4,6 6,0"], (2, 1), (3, 0)) == "hill"
}
