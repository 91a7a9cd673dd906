// Turns one worker's pieces into its index. Each stage passes on what it can't collapse further:
// the Streak, the Collapser, two Nesters and then the Encoder.

import hint

import ./collapser { Collapser }
import ./entry { Entry, Piece }
import ./format { Encoder }
import ./nest { Nest }
import ./nester { Nester }
import ./streak { Streak }

pub type Indexer {
  streak: Streak = Streak.new(),
  collapser: Collapser = Collapser.new(),
  rows: Nester = Nester.new(),
  layers: Nester = Nester.new(),
  encoder: Encoder = Encoder.new(),
}

pub fn Indexer.new() -> Indexer { Indexer {} }

// Takes the worker's next piece, which lies right after the last one in the run.
pub inline fn Indexer.add(edit self, piece: Piece) {
  if not @streak.extend(piece.offset, piece.length, piece.sequence) { @add_out_of_step(piece) }
}

fn Indexer.add_out_of_step(edit self, piece: Piece) {
  hint.no_inline()

  @streak.aim_at(piece)
  if @streak.extend(piece.offset, piece.length, piece.sequence) { return }
  @pass_on_streak()
  @streak.restart(piece)
}

fn Indexer.pass_on_streak(edit self) {
  if @streak.entry() is some(stride) {
    @collapser.add_stride(stride, entry => add_row(edit @rows, edit @layers, edit @encoder, entry))
  }
}

fn add_row(edit rows: Nester, edit layers: Nester, edit encoder: Encoder, row: Entry) {
  rows.add(Nest.of(row), layer => add_layer(edit layers, edit encoder, layer))
}

fn add_layer(edit layers: Nester, edit encoder: Encoder, layer: Nest) {
  layers.add(layer, nest => encoder.add(nest))
}

// Returns the encoded index.
pub fn Indexer.finish(take self) -> List<u8> {
  @pass_on_streak()
  (take @collapser).finish(entry => add_row(edit @rows, edit @layers, edit @encoder, entry))
  (take @rows).finish(layer => add_layer(edit @layers, edit @encoder, layer))
  (take @layers).finish(nest => @encoder.add(nest))
  (take @encoder).finish()
}
