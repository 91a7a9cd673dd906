// A stray is a piece that's merged by itself, and not as part of a stride or a scatter. This finds
// which of them wins each byte. A Sweep could say that too, but an irregular file has millions of
// these, and they take under half the room of strides.

import ../entries/entry { Piece }
import ./stride { Rank, Stride }

// A lone piece of up to this size is always a stray. A longer one may be merged as a stride.
pub const small_piece = 4096

pub data Stray { worker: Size, piece: Piece }

// One of a stride's pieces.
pub fn Stray.of(stride: Stride, index: Int) -> Stray {
  Stray { worker: stride.worker, piece: stride.piece(index) }
}

pub fn Stray.as_stride(self) -> Stride { Stride.single(@worker, @piece) }

pub fn Stray.end(self) -> Int { @piece.offset + @piece.length }

pub fn Stray.rank(self) -> Rank { Rank.of(@worker, @piece) }

// Returns the part of it that has a range of the file.
pub fn Stray.between(self, from: Int, to: Int) -> Stray {
  require @piece.offset <= from < to <= @end()

  address = @piece.address + (from - @piece.offset)
  Stray { worker: @worker, piece: Piece { ..@piece, offset: from, length: to - from, address } }
}

// Visits each part of a stray that beats all the others, in order of offset.
pub fn each_winner(take strays: List<Stray>, visit: fn(Stray)) {
  strays.sort_by_int(stray => stray.piece.offset)

  var covering = Heap<Stray>(), upcoming = 0, at = 0
  while upcoming < strays.size or covering.size > 0 {
    invariant are_queued(covering, strays, upcoming, at)
      and every each in strays[..upcoming] { each.piece.offset <= at }
    invariant every each in strays[upcoming..] { each.piece.offset >= at }

    spec visited = at
    if covering.size == 0 { at = strays[upcoming].piece.offset }
    while upcoming < strays.size and strays[upcoming].piece.offset <= at {
      invariant are_queued(covering, strays, upcoming, at)
        and every each in strays[..upcoming] { each.piece.offset <= at }

      covering.push(strays[upcoming], outranks)
      upcoming += 1
    }

    // The winner goes on until it ends, or a better one starts.
    winner = copy (covering.peek() else panic("a stray covers this byte"))
    var end = winner.end()
    while upcoming < strays.size and strays[upcoming].piece.offset < end {
      invariant are_queued(covering, strays, upcoming, at)
      invariant every each in strays[..upcoming] {
        each.piece.offset <= max(at, end) and (each.end() <= at or not outranks(each, winner))
      }

      if outranks(strays[upcoming], winner) {
        end = strays[upcoming].piece.offset
      } else {
        covering.push(strays[upcoming], outranks)
        upcoming += 1
      }
    }

    // No stray has a byte between the last part and this one, or a better one within this.
    holds(
      proof_only(
        strays.has(winner) and every each in strays {
          (visited == at or not each.touches(visited, at))
            and not (each.touches(at, end) and outranks(each, winner))
        }
      )
    )

    visit(winner.between(at, end))
    at = end

    // A stray that has ended is only dropped once it comes to the top.
    while covering.peek() is some(top) and top.end() <= at {
      invariant are_queued(covering, strays, upcoming, at)

      covering.pop(outranks)
    }
  }

  // Nor has any a byte after the last part.
  holds(proof_only(every each in strays { each.piece.offset + each.piece.length <= at }))
}

inline fn holds(fact: ProofOnly<Bool>) {
  proved require fact
}

spec fn Stray.touches(self, from: Int, to: Int) -> Bool {
  @piece.offset < to and from < @piece.offset + @piece.length
}

// Whether a heap has only strays, and all of the first `count` that go on past an offset.
spec fn are_queued(heap: Heap<Stray>, strays: [Stray], count: Int, offset: Int) -> Bool {
  0 <= count <= strays.size
    and is_heap(heap.items(), outranks)
    and (every each in heap.items() { strays.has(each) })
    and every each in strays[..count] {
      each.piece.offset + each.piece.length <= offset or heap.items().has(each)
    }
}

fn outranks(a: Stray, b: Stray) -> Bool { a.rank().beats(b.rank()) }
