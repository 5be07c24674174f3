const mouth = Mouth { center: Vector { x: 20_000 }, radius: 7000 }

// A dish has a radius of 2 m, so it fits in `mouth` up to 5 m from the middle.
fn dish(id: Int, x: Int, y: Int) -> Piece {
  Piece { id, kind: :dish, start: mouth.center.plus(Vector { x, y }) }
}

test "a piece may touch the rim from inside, but may not cross it by a millimeter" {
  expect mouth.surrounds(dish(0, 3000, 4000), 0) and not mouth.clips(dish(0, 3000, 4000), 0)
  expect not mouth.surrounds(dish(0, 3000, 4001), 0) and mouth.clips(dish(0, 3000, 4001), 0)
  expect not mouth.clips(dish(0, 9000, 0), 0)
}

test "a net that's narrower than a piece can't catch it, even dead center" {
  expect not Mouth { ..mouth, radius: each(0, 1999) }.surrounds(dish(0, 0, 0), 0)
}

test "closing takes every piece that's inside at that moment, and leaves the rest" {
  gone_by = Piece { ..dish(3, 0, 0), velocity: Vector { x: 6000 } }
  var rig = Rig(100)
  var junk: List<Piece> = [dish(0, 0, 0), dish(1, 6000, 0), dish(2, -2000, 1000), gone_by]
  caught = mouth.close(edit rig, edit junk, 1000)
  expect caught.map(piece => piece.id) == [0, 2]
  expect junk.map(piece => piece.id) == [1, 3]
  expect rig.load.mass == 110
}

test "the net takes 0.4 seconds to open" {
  net = Net.furled.opened(1000)
  expect [1000, 1200, 1400, 9000].map(time => net.radius(time)) == [0, 5400, 7200, 7200]
  expect net.opened(1200) == net
}

test "the net finishes its cooldown before it opens again" {
  net = Net.shut(1000).opened(1100)
  expect [1200, 1300, 1700].map(time => net.radius(time)) == [0, 0, 7200]
}
