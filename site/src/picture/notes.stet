// Shares the strip's height among the notes that overlap.
import ../rules/forecast { Chance }

// The strip is cut into `rows` where this note is, and it has the one that's `row` from the top.
pub data Note { chance: Chance, row: Int, rows: Int }

spec fn are_at_once(a: Chance, b: Chance) -> Bool { a.from <= b.until and b.from <= a.until }

pub fn stack_notes(chances: [Chance]) -> List<Note> {
  claim is_permutation(result.map(note => note.chance), chances)
  claim every note in result { 0 <= note.row < note.rows }

  // No note lies over another.
  claim every later in 0..result.size {
    every earlier in 0..later {
      (a, b) = (result[earlier], result[later])
      not are_at_once(a.chance, b.chance) or (a.rows == b.rows and a.row != b.row)
    }
  }

  chances.map(chance => Note { chance, row: 0, rows: 1 })
}
