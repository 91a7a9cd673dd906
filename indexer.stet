// Turns one worker's pieces into its index. Each stage passes on what it can't collapse further:
// the Streak, the Framer, the Scatterer, the Collapser, two Nesters and then the Encoder.

import ./collapser { Collapser }
import ./entry { Entry, Piece }
import ./format { Encoder }
import ./framer { Framer }
import ./nest { Nest }
import ./nester { Nester }
import ./scatterer { Scatterer }
import ./streak { Streak }

// While the scatterer is running or the collapser is cycling, pieces go straight to it, and the
// stages before it stay empty. While there's a framer, the stages after it do.
pub type Indexer {
  streak: Streak = Streak.new(),
  framer: Framer? = Framer.new(),
  scatterer: Scatterer = Scatterer.new(),
  collapser: Collapser = Collapser.new(),
  nesting: Nesting = Nesting {},
}

// The stage before each of these adds to its `waiting`, which it then catches up with.
type Nesting {
  waiting: List<Entry> = [],
  rows: Nester = Nester.new(),
  stacking: Stacking = Stacking {},
}

// `singles` counts the latest layers that are one piece each.
type Stacking {
  waiting: List<Nest> = [],
  layers: Nester = Nester.new(),
  singles: Int = 0,
  encoder: Encoder = Encoder.new(),
}

pub fn Indexer.new() -> Indexer { Indexer {} }

// Takes the worker's next piece, which lies right after the last one in the run.
pub inline fn Indexer.add(edit self, piece: Piece) {
  if not @streak.extend(piece.offset, piece.length, piece.sequence) { @add_out_of_step(piece) }
}

fn Indexer.add_out_of_step(edit self, piece: Piece) {
  edit open = @framer else return @collapse(piece)
  @streak.aim_at(piece)
  if @streak.extend(piece.offset, piece.length, piece.sequence) { return }

  if @streak.end() is some(row) and not open.add(row) {
    @end_framer()
    @add_row(Entry { first: piece })
  } else {
    @streak.restart(piece)
  }
}

fn Indexer.end_framer(edit self) {
  var ended = @framer.take() else return
  ended.close(@streak.end())
  var (kept, others) = ended.finish() else return
  @nesting.stacking.encoder.add_all(kept)
  while others.next_followed() is some(nest) {
    decreases others.end - others.done

    @add_rows(nest)
  }

  for nest in others.after { @add_rows(nest) }
}

// Takes pieces that the framer handed back, with the same result as if there had never been one.
fn Indexer.add_rows(edit self, nest: Nest) {
  for index in 0..nest.starts.count {
    if @collapser.join_cycle(nest.rows_from(index)) { return }
    @add_row(nest.row(index))
  }
}

fn Indexer.add_row(edit self, row: Entry) {
  for index in 0..row.count {
    rest = row.slice(index, row.count)
    if @streak.join(rest) { return }

    Piece { offset, length, sequence, .. } = rest.first
    if not @streak.extend(offset, length, sequence) { @collapse(rest.first) }
  }
}

// Takes a piece that's out of step with the streak, once there's no framer.
inline fn Indexer.collapse(edit self, piece: Piece) {
  if @streak.count > 0 {
    @streak.aim_at(piece)
    if @streak.extend(piece.offset, piece.length, piece.sequence) { return }
    if @streak.end() is some(stride) { @add_stride(stride) }
    if @collapser.is_cycling() { @flush_scatterer() }
  }

  if @collapser.extend_cycle(piece, edit @nesting.waiting) { return }

  @nesting.catch_up()
  if @scatterer.is_running { @scatter(piece) } else { @streak.restart(piece) }
}

fn Indexer.add_stride(edit self, stride: Entry) {
  if stride.count <= collapser.decisive {
    for index in 0..stride.count { @scatter(stride.piece(index)) }
  } else {
    @flush_scatterer()
    @collapser.add_stride(stride, edit @nesting.waiting)
    @nesting.catch_up()
  }
}

inline fn Indexer.scatter(edit self, piece: Piece) {
  if not @scatterer.extend(piece) {
    @empty_scatterer()
    @scatterer.restart(piece)
  } else if @scatterer.is_full() {
    @empty_scatterer()
  }
}

fn Indexer.flush_scatterer(edit self) {
  @empty_scatterer()
  @scatterer.stop()
}

fn Indexer.empty_scatterer(edit self) {
  if @scatterer.empty_out(piece => @collapser.add(piece, edit @nesting.waiting)) {
    @nesting.stacking.encoder.add_scatter(@scatterer.first, @scatterer.gaps)
  }

  @nesting.catch_up()
}

inline fn Nesting.catch_up(edit self) {
  if @waiting.is_empty() { return }

  for row in @waiting { @rows.add(Nest.of(row), edit @stacking.waiting) }
  @waiting.clear()
  @stacking.catch_up()
}

fn Stacking.catch_up(edit self) {
  for at in 0..@waiting.size { @add(@waiting[at]) }
  @waiting.clear()
}

fn Stacking.add(edit self, layer: Nest) {
  // If this many single pieces were part of a cycle, the first Nester would have found it.
  @singles = if layer.is_single() { @singles + 1 } else { 0 }
  if @singles > nester.max_lanes { return @encoder.add(layer) }

  var nests = List<Nest>()
  @layers.add(layer, edit nests)

  // Entries take fewer bytes if they stay in order.
  if @singles == nester.max_lanes { @layers.flush(edit nests) }
  @encoder.add_all(nests)
}

// Returns the encoded index.
pub fn Indexer.finish(take self) -> List<u8> {
  @end_framer()
  last = @streak.end() else return @drain().finish()
  corrected = @ending_with_correction(last)
  @add_stride(last)
  whole = @drain().finish()
  if corrected is some(index) and index.size < whole.size { index } else { whole }
}

// The last piece may be a correction that just happens to go on with a stride, and would make the
// last frame differ from the others. This returns the index that keeps it apart.
fn Indexer.ending_with_correction(self, last: Entry) -> List<u8>? {
  if last.count == 1 { return none }

  var indexer = copy self
  indexer.add_stride(last.slice(0, last.count - 1))
  var encoder = indexer.drain()
  encoder.add(Nest.of(Entry { first: last.last() }))
  encoder.finish()
}

// Empties the stages after the framer into the encoder.
fn Indexer.drain(take self) -> Encoder {
  @flush_scatterer()
  (take @collapser).finish(edit @nesting.waiting)
  (take @nesting).drain()
}

fn Nesting.drain(take self) -> Encoder {
  @catch_up()
  @rows.flush(edit @stacking.waiting)
  (take @stacking).drain()
}

fn Stacking.drain(take self) -> Encoder {
  @catch_up()
  var nests = List<Nest>()
  @layers.flush(edit nests)
  @encoder.add_all(nests)
  take @encoder
}
