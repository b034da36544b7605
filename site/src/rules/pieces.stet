// The unbroken pieces that cracks and bare squares divide a panel into.
import ./grid { Side, Square, square_count }
import ./panel { Panel }

// Each square is listed once, and is joined to one that was listed before it.
spec fn hangs_together(panel: Panel, squares: [Square]) -> Bool {
  every at in 1..squares.size {
    (every before in 0..at { squares[before] != squares[at] })
      and (any before in 0..at { panel.joins(squares[before], squares[at]) })
  }
}

// A piece is glass that hangs together, and that nothing else is joined to.
pub spec fn is_piece(panel: Panel, squares: [Square]) -> Bool {
  squares.size > 0
    and panel.squares[squares[0]] is not none
    and hangs_together(panel, squares)
    and every inside in squares {
      every other in 0..square_count {
        if panel.joins(inside, other) { squares.has(other) }
      }
    }
}

pub fn piece_at(panel: Panel, start: Square) -> List<Square> {
  require panel.squares[start] is not none
  claim is_piece(panel, result) and result[0] == start

  var piece: List<Square> = [start], done = 0
  while done < piece.size {
    // Nothing outside the piece is joined to a square that's done, and every square ends up done.
    invariant every at in 0..done {
      every other in 0..square_count {
        if panel.joins(piece[at], other) { piece.has(other) }
      }
    }

    add_neighbors(panel, edit piece, done)
    done += 1
  }

  piece
}

// Adds the squares that are joined to `piece[at]`.
fn add_neighbors(panel: Panel, edit piece: List<Square>, at: Size) {
  proved require at < piece.size and hangs_together(panel, piece)
  claim hangs_together(panel, piece)
  claim piece.size >= old piece.size and piece[..old piece.size] == old piece
  claim every other in 0..square_count {
    if panel.joins(piece[at], other) { piece.has(other) }
  }

  for side in Side.all {
    if panel.joined_neighbor(piece[at], side) is some(other) and not piece.has(other) {
      piece.push(other)
    }
  }
}

pub fn all_pieces(panel: Panel) -> List<List<Square>> {
  claim every piece in result { is_piece(panel, piece) }
  claim every square in 0..square_count {
    if panel.squares[square] is not none {
      any piece in result { piece.has(square) }
    }
  }

  var pieces = List<List<Square>>()
  for square in 0..square_count {
    if panel.squares[square] is not none and not pieces.any(piece => piece.has(square)) {
      pieces.push(piece_at(panel, square))
    }
  }

  pieces
}
