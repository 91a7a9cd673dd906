// Turns one worker's pieces into its index. Each stage passes on what it can't collapse further:
// the Streak, the Collapser, and then the Encoder with its Nester.

import hint

import ./collapser { Collapser }
import ./entry { Piece }
import ./format { Encoder }
import ./streak { Streak }

pub type Indexer {
  streak: Streak = Streak.new(),
  collapser: Collapser = Collapser.new(),
  encoder: Encoder = Encoder.new(),
}

pub fn Indexer.new() -> Indexer { Indexer {} }

// Takes the worker's next piece, which lies right after the last one in the run.
pub inline fn Indexer.add(edit self, piece: Piece) {
  if not @streak.extend(piece.offset, piece.length, piece.sequence) { @add_out_of_step(piece) }
}

fn Indexer.add_out_of_step(edit self, piece: Piece) {
  hint.no_inline()

  @streak.aim_at(piece)
  if @streak.extend(piece.offset, piece.length, piece.sequence) { return }
  @pass_on_streak()
  @streak.restart(piece)
}

fn Indexer.pass_on_streak(edit self) {
  if @streak.entry() is some(stride) {
    @collapser.add_stride(stride, finished => @encoder.add(finished))
  }
}

// Returns the encoded index.
pub fn Indexer.finish(take self) -> List<u8> {
  @pass_on_streak()
  (take @collapser).finish(finished => @encoder.add(finished))
  (take @encoder).finish()
}
