import ../rules/junk { Piece }
import ../rules/vector { Vector }

fn rows_for(times: [(Int, Int)]) -> List<(Int, Int)> {
  piece = Piece { id: 0, kind: :dish, start: Vector {} }
  chances = times.map(((from, until)) => Chance { piece, from, until, spin: 0 })
  stack_notes(chances).map(note => (note.row, note.rows))
}

test "a note that stands alone has the strip's whole height" {
  expect rows_for([]).is_empty()
  expect rows_for([(0, 100), (20, 80), (120, 200)]) == [(0, 2), (1, 2), (0, 1)]
}

test "a run of notes takes only as many rows as there are notes at one time" {
  expect rows_for([(160, 300), (0, 100), (80, 200), (280, 400)]) == [(0, 2), (1, 2), (0, 2), (1, 2)]
  expect rows_for([(0, 100), (80, 300), (200, 300), (220, 240)]) == [(0, 3), (1, 3), (0, 3), (2, 3)]
  expect rows_for(List.filled(5, (0, 100))) == [(0, 5), (1, 5), (2, 5), (3, 5), (4, 5)]
}
