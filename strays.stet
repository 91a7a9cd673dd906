// Single pieces, and which of them wins each byte. A Sweep could say that too, but an irregular
// file has millions of these, and they take under half the room of strides.

import ./entry { Piece }
import ./stride { Rank }

pub data Stray { worker: Size, piece: Piece }

pub fn Stray.end(self) -> Int { @piece.offset + @piece.length }

pub fn Stray.rank(self) -> Rank { Rank.of(@worker, @piece) }

// Returns the part of it that has a range of the file.
pub fn Stray.between(self, from: Int, to: Int) -> Stray {
  require @piece.offset <= from < to <= @end()

  address = @piece.address + (from - @piece.offset)
  Stray { worker: @worker, piece: Piece { ..@piece, offset: from, length: to - from, address } }
}

// Visits each part of a stray that beats all the others, in order of offset.
pub fn each_winner(take strays: List<Stray>, visit: fn(Stray)) {
  strays.sort_by_int(stray => stray.piece.offset)

  var covering = Heap<Stray>(), upcoming = 0, at = 0
  while upcoming < strays.size or covering.size > 0 {
    if covering.size == 0 { at = strays[upcoming].piece.offset }
    while upcoming < strays.size and strays[upcoming].piece.offset <= at {
      covering.push(strays[upcoming], outranks)
      upcoming += 1
    }

    // The winner goes on until it ends, or a better one starts.
    winner = copy (covering.peek() else panic("a stray covers this byte"))
    var end = winner.end()
    while upcoming < strays.size and strays[upcoming].piece.offset < end {
      if outranks(strays[upcoming], winner) {
        end = strays[upcoming].piece.offset
      } else {
        covering.push(strays[upcoming], outranks)
        upcoming += 1
      }
    }

    visit(winner.between(at, end))
    at = end

    // A stray that has ended is only dropped once it comes to the top.
    while covering.peek() is some(top) and top.end() <= at { covering.pop(outranks) }
  }
}

fn outranks(a: Stray, b: Stray) -> Bool { a.rank().beats(b.rank()) }
