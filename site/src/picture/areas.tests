const window = Area { right: 100, bottom: 100 }

test "a circle moves out from under an instrument, and keeps its size if there's room" {
  clearing = Clearing { window, instruments: [Area { right: 100, bottom: 30 }] }
  expect clearing.fit(Circle { x: 50, y: 50, radius: 30 }) == Circle { x: 50, y: 60, radius: 30 }
  expect clearing.fit(Circle { x: 50, y: 50, radius: 50 }) == Circle { x: 50, y: 65, radius: 35 }
}

test "a circle may reach up between two corners" {
  corners = [Area { right: 26, bottom: 28 }, Area { left: 74, right: 100, bottom: 28 }]
  clearing = Clearing { window, instruments: corners }
  expect clearing.fit(Circle { x: 50, y: 50, radius: 50 }) == Circle { x: 50, y: 60, radius: 40 }
}

test "a line crosses an area only if it passes through it" {
  area = Area { left: 10, top: 10, right: 20, bottom: 20 }
  expect area.is_crossed(Vector {}, Vector { x: 30, y: 25 })
  expect not area.is_crossed(Vector {}, Vector { x: 9, y: 9 })
  expect not area.is_crossed(Vector { y: 19 }, Vector { x: 19 })
}
