// Shares the strip's height among the notes that overlap.
import ../rules/forecast { Chance }

// The strip is cut into `rows` where this note is, and it has the one that's `row` from the top.
pub data Note { chance: Chance, row: Int, rows: Int }

spec fn are_at_once(a: Chance, b: Chance) -> Bool { a.from <= b.until and b.from <= a.until }

spec fn take_different_rows(notes: [Note]) -> Bool {
  every later in 0..notes.size {
    every earlier in 0..later {
      (a, b) = (notes[earlier], notes[later])
      not are_at_once(a.chance, b.chance) or a.row != b.row
    }
  }
}

pub fn stack_notes(chances: [Chance]) -> List<Note> {
  claim is_permutation(result.map(note => note.chance), chances)
  claim every note in result { 0 <= note.row < note.rows }

  // No note lies over another.
  claim every later in 0..result.size {
    every earlier in 0..later {
      (a, b) = (result[earlier], result[later])
      not are_at_once(a.chance, b.chance) or (a.rows == b.rows and a.row != b.row)
    }
  }

  var notes = List<Note>()
  for chance in chances.sorted_by(it => it.from) {
    invariant take_different_rows(notes)

    var row = 0
    while notes.any(note => note.row == row and note.overlaps(chance)) { row += 1 }
    notes.push(Note { chance, row, rows: row + 1 })
  }

  // Rows only line up if the notes that overlap agree on how many there are.
  while notes.find_where(note => note.has_too_few_rows(notes)) is some(index) {
    invariant take_different_rows(notes)

    notes[index].rows += 1
  }

  notes
}

fn Note.overlaps(self, other: Chance) -> Bool {
  not (@chance.until < other.from or other.until < @chance.from)
}

fn Note.has_too_few_rows(self, notes: [Note]) -> Bool {
  notes.any(other => other.rows > @rows and @overlaps(other.chance))
}
