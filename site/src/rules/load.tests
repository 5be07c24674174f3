import ./vector { Vector }

test "a load adds up the pieces that it lists" {
  var load = Load()
  for id, kind in [Kind.relay, Kind.tank, Kind.cubesat, Kind.tank] {
    load.add(Piece { id, kind, start: Vector {} })
  }

  expect load.pieces.map(piece => piece.id) == [0, 1, 2, 3]
  expect load.mass == 90 + 150 + 12 + 150
  expect load.value == 500 + 20 + 80 + 20
  expect load.groups().map(group => "{group.count} {group.kind.name} {group.mass}")
    == ["1 relay 90", "2 tank 300", "1 cubesat 12"]
}
