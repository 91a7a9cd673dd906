// Turns one worker's pieces into its index. Each stage passes on what it can't collapse further:
// the Streak, the Framer, the Scatterer, the Collapser, two Nesters and then the Encoder.

import ./collapser { Collapser }
import ./entry { Entry, Piece }
import ./format { Encoder }
import ./framer { Framer }
import ./nest { Nest }
import ./nester { Nester }
import ./scatterer { Scatterer }
import ./streak { Streak }

// While the scatterer is running or the collapser is cycling, pieces go straight to it, and the
// stages before it stay empty. While there's a framer, the stages after it do.
pub type Indexer {
  streak: Streak = Streak.new(),
  framer: Framer? = Framer.new(),
  scatterer: Scatterer = Scatterer.new(),
  collapser: Collapser = Collapser.new(),
  nesting: Nesting = Nesting {},
}

type Nesting { rows: Nester = Nester.new(), stacking: Stacking = Stacking {} }

// `singles` counts the latest layers that are one piece each.
type Stacking { layers: Nester = Nester.new(), singles: Int = 0, encoder: Encoder = Encoder.new() }

pub fn Indexer.new() -> Indexer { Indexer {} }

// Takes the worker's next piece, which lies right after the last one in the run.
pub inline fn Indexer.add(edit self, piece: Piece) {
  if not @streak.extend(piece.offset, piece.length, piece.sequence) { @add_out_of_step(piece) }
}

fn Indexer.add_out_of_step(edit self, piece: Piece) {
  edit open = @framer else return @collapse(piece)
  @streak.aim_at(piece)
  if @streak.extend(piece.offset, piece.length, piece.sequence) { return }

  if @streak.end() is some(row) and not open.add(row) {
    @end_framer()
    @add_row(Entry { first: piece })
  } else {
    @streak.restart(piece)
  }
}

fn Indexer.end_framer(edit self) {
  var ended = @framer.take() else return
  ended.close(@streak.end())
  ended.each_kept(nest => @nesting.stacking.encoder.add(nest))
  ended.each_other(nest => @add_rows(nest))
}

// Takes pieces that the framer handed back, with the same result as if there had never been one.
fn Indexer.add_rows(edit self, nest: Nest) {
  for index in 0..nest.starts.count {
    if @collapser.join_cycle(nest.rows_from(index)) { return }
    @add_row(nest.row(index))
  }
}

fn Indexer.add_row(edit self, row: Entry) {
  for index in 0..row.count {
    rest = row.slice(index, row.count)
    if @streak.join(rest) { return }

    Piece { offset, length, sequence, .. } = rest.first
    if not @streak.extend(offset, length, sequence) { @collapse(rest.first) }
  }
}

// Takes a piece that's out of step with the streak, once there's no framer.
inline fn Indexer.collapse(edit self, piece: Piece) {
  if @streak.count > 0 {
    @streak.aim_at(piece)
    if @streak.extend(piece.offset, piece.length, piece.sequence) { return }
    if @streak.end() is some(stride) { @add_stride(stride) }
    if @collapser.is_cycling() { @flush_scatterer() }
  }

  if @collapser.extend_cycle(piece, entry => @nesting.add(entry)) { return }
  if @scatterer.is_running { @scatter(piece) } else { @streak.restart(piece) }
}

fn Indexer.add_stride(edit self, stride: Entry) {
  if stride.count <= collapser.decisive {
    for index in 0..stride.count { @scatter(stride.piece(index)) }
  } else {
    @flush_scatterer()
    @collapser.add_stride(stride, entry => @nesting.add(entry))
  }
}

inline fn Indexer.scatter(edit self, piece: Piece) {
  if not @scatterer.extend(piece) {
    @empty_scatterer()
    @scatterer.restart(piece)
  } else if @scatterer.is_full() {
    @empty_scatterer()
  }
}

fn Indexer.flush_scatterer(edit self) {
  @empty_scatterer()
  @scatterer.stop()
}

fn Indexer.empty_scatterer(edit self) {
  if @scatterer.empty_out(piece => @collapser.add(piece, entry => @nesting.add(entry))) {
    @nesting.stacking.encoder.add_scatter(@scatterer.first, @scatterer.gaps)
  }
}

fn Nesting.add(edit self, row: Entry) { @rows.add(Nest.of(row), layer => @stacking.add(layer)) }

fn Stacking.add(edit self, layer: Nest) {
  // If this many single pieces were part of a cycle, the first Nester would have found it.
  @singles = if layer.is_single() { @singles + 1 } else { 0 }
  if @singles > nester.max_lanes { return @encoder.add(layer) }

  @layers.add(layer, nest => @encoder.add(nest))

  // Entries take fewer bytes if they stay in order.
  if @singles == nester.max_lanes { @layers.flush(nest => @encoder.add(nest)) }
}

// Returns the encoded index.
pub fn Indexer.finish(take self) -> List<u8> {
  @end_framer()
  last = @streak.end() else return @drain().finish()
  corrected = @ending_with_correction(last)
  @add_stride(last)
  whole = @drain().finish()
  if corrected is some(index) and index.size < whole.size { index } else { whole }
}

// The last piece may be a correction that just happens to go on with a stride, and would make the
// last frame differ from the others. This returns the index that keeps it apart.
fn Indexer.ending_with_correction(self, last: Entry) -> List<u8>? {
  if last.count == 1 { return none }

  var indexer = copy self
  indexer.add_stride(last.slice(0, last.count - 1))
  var encoder = indexer.drain()
  encoder.add(Nest.of(Entry { first: last.last() }))
  encoder.finish()
}

// Empties the stages after the framer into the encoder.
fn Indexer.drain(take self) -> Encoder {
  @flush_scatterer()
  (take @collapser).finish(entry => @nesting.add(entry))
  (take @nesting).drain()
}

fn Nesting.drain(take self) -> Encoder {
  @rows.flush(layer => @stacking.add(layer))
  (take @stacking).drain()
}

fn Stacking.drain(take self) -> Encoder {
  @layers.flush(nest => @encoder.add(nest))
  take @encoder
}
