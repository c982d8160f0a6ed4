// Records which bolts struck each object of the skyline.
import unicode
import ./skyline { Object }

// There's a row for each object, with the numbers of the bolts that struck it.
pub type Tally { pub readonly rows: List<List<Int>> }

pub fn Tally.new(object_count: Size) -> Tally {
  claim result.rows.size == object_count and every row in result.rows { row.is_empty() }

  Tally { rows: List.filled(object_count, List<Int>()) }
}

pub fn Tally.record(edit self, bolt_number: Int, struck: Size) {
  require struck < @rows.size
  claim @rows.size == old @rows.size
  claim @rows[struck] == (old @rows)[struck] + [bolt_number]
  claim every other in 0..@rows.size {
    if other != struck { @rows[other] == (old @rows)[other] }
  }

  @rows[struck].push(bolt_number)
}

// Returns a table with the objects in the scene's order.
pub fn Tally.report(self, objects: [Object]) -> Text {
  require objects.size == @rows.size

  var lines: List<List<Text>> = [["object", "kind", "strikes", "bolts"]]
  for index, numbers in @rows {
    var line: List<Text> = [objects[index].name, objects[index].kind.name, "{numbers.size}"]
    if not numbers.is_empty() { line.push(numbers.map(number => "{number}").join(" ")) }
    lines.push(line)
  }

  unicode.format_table(lines, [:left, :left, :right])
}

test "the report has a row for each object, struck or not" {
  var tally = Tally.new(3)
  for (number, struck) in [(1, 2), (2, 0), (3, 2)] { tally.record(number, struck) }
  objects = [
    Object { name: "Café", kind: :roof, outline: [] },
    Object { name: "Flagpole", kind: :rod, outline: [] },
    Object { name: "St Anne", kind: :spire, outline: [] },
  ]
  expect tally.report(objects) == """
    object    kind   strikes  bolts
    Café      roof         1  2
    Flagpole  rod          0
    St Anne   spire        2  1 3

    """
}
