import random
import ./bolt
import ./channel { Node }
import ./grid { Grid, Point }
import ./scene

test "the leading frames only add links, and never show the contact" (seed: u8, count: u8) {
  var rng = random.new(seed)
  town = scene.parse("backdrop 9 9\ncloud 4,{seed % 9 + 1}", 9)
  channel = bolt.grow(town, 1.5, edit rng).channel
  view = View.new(town.skyline.grid, each(9, 90))
  links = List.filled_by(count, index => leader(channel, u16(index + 1), count, view).links)
  expect links.is_sorted() and links.all(shown => shown < flash(channel).links)
}

test "a straight bolt advances evenly, until its line would cover the contact" {
  var channel = Channel.new(Point { x: 0, y: 20 })
  for parent in 0..20 {
    expect channel.extend(Node { at: Point { x: 0, y: 19 - parent }, parent })
  }

  (size, last) = each((80, 18), (20, 17))
  view = View.new(Grid { width: 20, height: 20 }, size)
  expect [1, 2, 3].map(number => leader(channel, u16(number), 3, view).links) == [6, 12, last]
}
