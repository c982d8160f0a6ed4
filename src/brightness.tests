import ./grid { Point }

test "the way to the contact is brightest, even beside a longer branch" {
  var spark = Channel.new(Point { x: 5, y: 9 })
  for (x, y, parent) in [
    (5, 8, 0),
    (4, 7, 1),
    (3, 7, 2),
    (6, 7, 1),
    (2, 7, 3),
    (1, 7, 5),
    (6, 6, 4),
  ] {
    expect spark.extend(Node { at: Point { x, y }, parent })
  }

  expect main_channel(spark) == [7, 4, 1, 0]
  expect levels(spark, 200) == [255, 255, 45, 36, 255, 25, 14, 255]
}
