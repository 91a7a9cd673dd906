// The index of all of a worker's segments so far. Closing and recovering both build it, and so they
// give the same entries.

import ../entries/entry { Piece }
import ../entries/nest { Nest, in_nests }
import ../storage/format { Encoder, Index }
import ./splicer { Splicer }

// `data_size` counts the bytes of all its pieces.
pub type History {
  pub readonly data_size: Size = 0,
  splicer: Splicer = Splicer.new(),
  encoder: Encoder = Encoder.new(),
}

// How many times it has a piece.
pub spec fn History.tally(self, piece: Piece) -> Int {
  @splicer.tally(piece) + @encoder.tally(piece)
}

pub fn History.new() -> History {
  claim every piece: Piece { result.tally(piece) == 0 }

  History {}
}

// Takes the next segment, with the bytes that it was decoded from. Returns the nests that this
// settles.
pub fn History.add(edit self, segment: Index, bytes: [u8]) -> List<Nest> {
  claim every piece: Piece {
    @tally(piece) == (old self).tally(piece) + segment.tally(bytes, piece)
  }

  for at, each in segment.scatters {
    invariant every piece: Piece {
      @tally(piece)
        == (old self).tally(piece) + segment.scatters[..at].sum(done => done.tally(bytes, piece))
    }

    @encoder.add_scatter(each.first, each.unpack(bytes))
  }

  @data_size += segment.trailer.data_end - format.header.size - segment.trailer.skipped
  settled = @splicer.add(segment.nests)
  @encoder.add_all(settled)
  settled
}

// Returns the last nests, and the encoder, which then has the whole index.
pub fn History.finish(take self) -> (List<Nest>, Encoder) {
  claim every piece: Piece { result.1.tally(piece) == (old self).tally(piece) }

  settled = @splicer.flush()
  @encoder.add_all(settled)
  (settled, take @encoder)
}
