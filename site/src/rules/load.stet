// What the net has caught.
import ./junk { Piece }

pub type Load {
  pub readonly pieces: List<Piece> = [],
  pub readonly mass: Int = 0,
  pub readonly value: Int = 0,
}
  // The load's mass is the exact sum of its listed pieces, and so is its value.
  claim @mass == @pieces.sum(piece => piece.kind.mass)
  claim @value == @pieces.sum(piece => piece.kind.value)
  claim @mass >= 0

pub fn Load.new() -> Load {
  claim result.pieces.is_empty()

  Load {}
}

pub fn Load.add(edit self, piece: Piece) {
  claim @pieces == old @pieces + [piece]

  @pieces.push(piece)
  @mass += piece.kind.mass
  @value += piece.kind.value
}
