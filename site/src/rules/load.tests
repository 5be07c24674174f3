import ./vector { Vector }

test "a load adds up the pieces that it lists" {
  var load = Load()
  for id, kind in [Kind.relay, Kind.tank, Kind.cubesat, Kind.tank] {
    load.add(Piece { id, kind, start: Vector {} })
  }

  expect load.pieces.map(piece => piece.id) == [0, 1, 2, 3]
  expect load.mass == 90 + 150 + 12 + 150
  expect load.value == 500 + 20 + 80 + 20
  expect load.groups().map(group => "{group.count} {group.kind.name} {group.mass}")
    == ["1 relay 90", "2 tank 300", "1 cubesat 12"]
}

test "pieces are thrown from the booster to the probe, and among equals the last one caught goes first" (
  kinds: List<Kind>,
) {
  order: List<Kind> = [
    :booster, :tank, :panel, :dish, :weather, :relay, :telescope, :cubesat, :probe,
  ]
  var load = Load()
  for id, kind in kinds + Kind.all { load.add(Piece { id, kind, start: Vector {} }) }
  expected = load.pieces.sorted_by(piece => (order.find(piece.kind) else 0, -piece.id))

  var thrown = List<Piece>()
  while load.next_to_throw() is some(index) { thrown.push(load.remove(index)) }
  expect thrown == expected
  expect (load.mass, load.value) == (0, 0)
}
