// What the net has caught.
import ./junk { Kind, Piece }

pub type Load {
  pub readonly pieces: List<Piece> = [],
  pub readonly mass: Int = 0,
  pub readonly value: Int = 0,
}
  // The load's mass is the exact sum of its listed pieces, and so is its value.
  claim @mass == @pieces.sum(piece => piece.kind.mass)
  claim @value == @pieces.sum(piece => piece.kind.value)
  claim @mass >= 0

pub fn Load.new() -> Load {
  claim result.pieces.is_empty()

  Load {}
}

pub fn Load.add(edit self, piece: Piece) {
  claim @pieces == old @pieces + [piece]

  @pieces.push(piece)
  @mass += piece.kind.mass
  @value += piece.kind.value
}

spec fn is_worth_less_for_its_mass(a: Piece, b: Piece) -> Bool {
  a.kind.value * b.kind.mass < b.kind.value * a.kind.mass
}

// No piece is worth less for its mass than this one, and every later one is worth more.
pub spec fn is_next_to_throw(pieces: [Piece], index: Int) -> Bool {
  0 <= index < pieces.size
    and (every other in pieces { not is_worth_less_for_its_mass(other, pieces[index]) })
    and every later in index + 1..pieces.size {
      is_worth_less_for_its_mass(pieces[index], pieces[later])
    }
}

// Where in the list the piece that a throw would take is.
pub fn Load.next_to_throw(self) -> Int? {
  claim (result is none) == @pieces.is_empty()
  claim if result is some(index) { is_next_to_throw(@pieces, index) }

  if @pieces.is_empty() { return none }
  var next = 0
  for index, piece in @pieces {
    poorest = @pieces[next].kind
    if piece.kind.value * poorest.mass <= poorest.value * piece.kind.mass { next = index }
  }

  next
}

pub fn Load.remove(edit self, index: Int) -> Piece {
  require 0 <= index < @pieces.size
  claim result == old @pieces[index]
  claim @pieces == old @pieces[..index] + old @pieces[index + 1..]

  piece = @pieces.remove(index)
  @mass -= piece.kind.mass
  @value -= piece.kind.value
  piece
}

pub data Group { kind: Kind, count: Int, mass: Int }

// Each kind among the pieces has one row, which counts and weighs just the pieces of that kind.
spec fn lists_by_kind(groups: [Group], pieces: [Piece]) -> Bool {
  are_right = every group in groups {
    group.count > 0
      and group.count == pieces.count(piece => piece.kind == group.kind)
      and group.mass == group.count * group.kind.mass
  }

  are_distinct = every later in 0..groups.size {
    every earlier in 0..later { groups[earlier].kind != groups[later].kind }
  }

  are_complete = every piece in pieces {
    any group in groups { group.kind == piece.kind }
  }

  are_right and are_distinct and are_complete
}

// The pieces by kind, in the order that each kind was first caught.
pub fn Load.groups(self) -> List<Group> {
  claim result.sum(group => group.mass) == @mass
  claim result.sum(group => group.count) == @pieces.size
  claim lists_by_kind(result, @pieces)

  var groups = List<Group>()
  for done, piece in @pieces {
    invariant groups.sum(group => group.mass) == @pieces[..done].sum(each => each.kind.mass)
    invariant groups.sum(group => group.count) == done
    invariant lists_by_kind(groups, @pieces[..done])

    if groups.find_where(group => group.kind == piece.kind) is some(index) {
      groups[index].count += 1
      groups[index].mass += piece.kind.mass
    } else {
      groups.push(Group { kind: piece.kind, count: 1, mass: piece.kind.mass })
    }
  }

  groups
}
