// Turns one worker's pieces into its index. Each stage passes on what it can't collapse further:
// the Streak, the Framer, the Scatterer, the Collapser, two Nesters and then the Encoder. A fill
// goes straight from the first of those to the last.

import ../entries/entry { Entry, Piece, in_entries }
import ../entries/nest { Nest, in_nests }
import ../storage/format { Encoder }
import ./collapser { Collapser }
import ./framer { Framer }
import ./nester { Nester }
import ./preface
import ./scatterer { Scatterer }
import ./streak { Streak }

// While the scatterer is running or the collapser is cycling, pieces go straight to it, and the
// stages before it stay empty. While there's a framer, the stages after it do. The worker's first
// rows wait in `first_rows`, until they show whether they begin with a fill.
pub type Indexer {
  streak: Streak = Streak.new(),
  first_rows: List<Entry>? = List<Entry>(),
  framer: Framer? = Framer.new(),
  scatterer: Scatterer = Scatterer.new(),
  collapser: Collapser = Collapser.new(format.header.size),
  nesting: Nesting = Nesting {},
}

// The stage before each of these adds to its `waiting`, which it then catches up with.
type Nesting {
  waiting: List<Entry> = [],
  rows: Nester = Nester.new(),
  stacking: Stacking = Stacking {},
}

// `singles` counts the latest layers that are one piece each.
type Stacking {
  waiting: List<Nest> = [],
  layers: Nester = Nester.new(),
  singles: Int = 0,
  encoder: Encoder = Encoder.new(),
}

// How many times its stages hold a piece.
pub spec fn Indexer.tally(self, piece: Piece) -> Int {
  @streak.tally(piece)
    + (if @first_rows is some(rows) { in_entries(rows, piece) } else { 0 })
    + (@framer?.tally(piece) else 0)
    + @scatterer.tally(piece)
    + @collapser.tally(piece)
    + @nesting.tally(piece)
}

spec fn Nesting.tally(self, piece: Piece) -> Int {
  in_entries(@waiting, piece) + @rows.tally(piece) + @stacking.tally(piece)
}

spec fn Stacking.tally(self, piece: Piece) -> Int {
  in_nests(@waiting, piece) + @layers.tally(piece) + @encoder.tally(piece)
}

// Whether the worker's next piece can be at this address in the run.
pub spec fn Indexer.expects(self, address: Int) -> Bool { @streak.ends_at(address) }

pub fn Indexer.new() -> Indexer {
  claim every address: Int { result.expects(address) }
  claim every piece: Piece { result.tally(piece) == 0 }

  Indexer {}
}

// Takes the worker's next piece, which lies right after the last one in the run.
pub inline fn Indexer.add(edit self, piece: Piece) {
  proved require @expects(piece.address)
  claim @expects(piece.address + piece.length)
  claim every each: Piece { @tally(each) == (old self).tally(each) + Int(each == piece) }

  if not @streak.extend(piece.offset, piece.length, piece.sequence) { @add_out_of_step(piece) }
}

fn Indexer.add_out_of_step(edit self, piece: Piece) {
  proved require @expects(piece.address)
  claim @expects(piece.address + piece.length)
  claim every each: Piece { @tally(each) == (old self).tally(each) + Int(each == piece) }

  if @first_rows is not none { return @add_early(piece) }

  edit open = @framer else return @collapse(piece)
  @streak.aim_at(piece)
  if @streak.extend(piece.offset, piece.length, piece.sequence) { return }

  if @streak.end() is some(row) and not open.add(row) {
    @end_framer()
    @add_row(Entry { first: piece })
  } else {
    @streak.restart(piece)
  }
}

// Takes a piece that's out of step with one of the first rows. Each has just one sequence number.
fn Indexer.add_early(edit self, piece: Piece) {
  proved require @expects(piece.address)
  claim @expects(piece.address + piece.length)
  claim every each: Piece { @tally(each) == (old self).tally(each) + Int(each == piece) }

  if piece.sequence == @streak.first.sequence { @streak.aim_at(piece) }
  if @streak.extend(piece.offset, piece.length, piece.sequence) { return }

  edit rows = @first_rows else panic("the first rows are still waiting")
  if @streak.end() is some(row) { rows.push(row) }
  @streak.restart(piece)
  if rows.size == preface.max_rows { @pass_on_first_rows() }
}

fn Indexer.pass_on_first_rows(edit self) {
  claim @first_rows is none and @streak == old @streak
  claim every piece: Piece { @tally(piece) == (old self).tally(piece) }

  rows = @first_rows.take() else return
  fill = rows[..preface.fill_size(rows)]
  if not fill.is_empty() { @collapser.start_after_fill(rows[fill.size].first.address) }

  // One piece may be a first frame's header instead, and then the framer needs it.
  apart = if preface.is_one_piece(fill) { 0 } else { fill.size }
  for at, row in rows {
    invariant every piece: Piece {
      @tally(piece) + in_entries(rows[at..], piece) == (old self).tally(piece)
    }

    edit open = @framer else panic("the framer is open until it has had the first rows")
    if at < apart { @nesting.stacking.encoder.add(Nest.of(row)) } else { _ = open.add(row) }
  }
}

fn Indexer.end_framer(edit self) {
  claim @framer is none
  claim every piece: Piece { @tally(piece) == (old self).tally(piece) }

  var ended = @framer.take() else return
  ended.close(@streak.end())
  var (kept, others) = ended.finish() else return
  @nesting.stacking.encoder.add_all(kept)
  while others.next_followed() is some(nest) {
    decreases others.end - others.done
    invariant every piece: Piece {
      @tally(piece) + others.tally(piece) == (old self).tally(piece)
    }

    @add_rows(nest)
  }

  for at, nest in others.after {
    invariant every piece: Piece {
      @tally(piece) + in_nests(others.after[at..], piece) == (old self).tally(piece)
    }

    @add_rows(nest)
  }
}

// Takes pieces that the framer handed back, with the same result as if there had never been one.
fn Indexer.add_rows(edit self, nest: Nest) {
  claim every piece: Piece { @tally(piece) == (old self).tally(piece) + nest.tally(piece) }

  for index in 0..nest.starts.count {
    invariant every piece: Piece {
      @tally(piece) == (old self).tally(piece) + nest.tally_above(index, piece)
    }

    if @collapser.join_cycle(nest.rows_from(index)) { return }
    @add_row(nest.row(index))
  }
}

fn Indexer.add_row(edit self, row: Entry) {
  claim row.count > 1 or @expects(row.first.address + row.first.length)
  claim every piece: Piece { @tally(piece) == (old self).tally(piece) + row.tally(piece) }

  for index in 0..row.count {
    invariant index != 1 or @expects(row.first.address + row.first.length)
    invariant every piece: Piece {
      @tally(piece) == (old self).tally(piece) + row.tally_before(index, piece)
    }

    rest = row.slice(index, row.count)
    if not @streak.leads_to(rest.first.address) { panic("the framer hands pieces back in order") }
    if @streak.join(rest) { return }

    Piece { offset, length, sequence, .. } = rest.first
    if not @streak.extend(offset, length, sequence) { @collapse(rest.first) }
  }
}

// Takes a piece that's out of step with the streak, once there's no framer.
inline fn Indexer.collapse(edit self, piece: Piece) {
  proved require @expects(piece.address)
  claim @expects(piece.address + piece.length)
  claim every each: Piece { @tally(each) == (old self).tally(each) + Int(each == piece) }

  if @streak.count > 0 {
    @streak.aim_at(piece)
    if @streak.extend(piece.offset, piece.length, piece.sequence) { return }
    if @streak.end() is some(stride) { @add_stride(stride) }
    if @collapser.is_cycling() { @flush_scatterer() }
  }

  if @collapser.extend_cycle(piece, edit @nesting.waiting) { return }

  @nesting.catch_up()
  if @scatterer.is_running { @scatter(piece) } else { @streak.restart(piece) }
}

fn Indexer.add_stride(edit self, stride: Entry) {
  claim every piece: Piece {
    @tally(piece) == (old self).tally(piece) + stride.tally(piece)
  }

  if stride.count <= collapser.decisive {
    for index in 0..stride.count {
      invariant every piece: Piece {
        @tally(piece) == (old self).tally(piece) + stride.tally_before(index, piece)
      }

      @scatter(stride.piece(index))
    }
  } else {
    @flush_scatterer()
    @collapser.add_stride(stride, edit @nesting.waiting)
    @nesting.catch_up()
  }
}

inline fn Indexer.scatter(edit self, piece: Piece) {
  claim every each: Piece { @tally(each) == (old self).tally(each) + Int(each == piece) }

  if not @scatterer.extend(piece) {
    @empty_scatterer()
    @scatterer.restart(piece)
  } else if @scatterer.is_full() {
    @empty_scatterer()
  }
}

fn Indexer.flush_scatterer(edit self) {
  claim every piece: Piece {
    @tally(piece) == (old self).tally(piece) and @scatterer.tally(piece) == 0
  }

  @empty_scatterer()
  @scatterer.stop()
}

fn Indexer.empty_scatterer(edit self) {
  claim every piece: Piece {
    @tally(piece) == (old self).tally(piece) and @scatterer.tally(piece) == 0
  }

  if @scatterer.empty_out(edit @collapser, edit @nesting.waiting) {
    @nesting.stacking.encoder.add_scatter(@scatterer.first, @scatterer.gaps)
  }

  @nesting.catch_up()
}

inline fn Nesting.catch_up(edit self) {
  claim @waiting.is_empty()
  claim every piece: Piece { @tally(piece) == (old self).tally(piece) }

  if @waiting.is_empty() { return }

  for at, row in @waiting {
    invariant every piece: Piece {
      @tally(piece) == (old self).tally(piece) + in_entries(@waiting[..at], piece)
    }

    @rows.add(Nest.of(row), edit @stacking.waiting)
  }

  @waiting.clear()
  @stacking.catch_up()
}

fn Stacking.catch_up(edit self) {
  claim @waiting.is_empty()
  claim every piece: Piece { @tally(piece) == (old self).tally(piece) }

  for at in 0..@waiting.size {
    invariant every piece: Piece {
      @tally(piece) == (old self).tally(piece) + in_nests(@waiting[..at], piece)
    }

    @add(@waiting[at])
  }

  @waiting.clear()
}

fn Stacking.add(edit self, layer: Nest) {
  claim every piece: Piece {
    @tally(piece) == (old self).tally(piece) + layer.tally(piece)
  }

  // If this many single pieces were part of a cycle, the first Nester would have found it.
  @singles = if layer.is_single() { @singles + 1 } else { 0 }
  if @singles > nester.max_lanes { return @encoder.add(layer) }

  var nests = List<Nest>()
  @layers.add(layer, edit nests)

  // Entries take fewer bytes if they stay in order.
  if @singles == nester.max_lanes { @layers.flush(edit nests) }
  @encoder.add_all(nests)
}

// Returns the encoder, once it has the index of a segment. That isn't all that the worker writes,
// so its few short frames mustn't pass for a cycle.
pub fn Indexer.finish_segment(take self) -> Encoder {
  claim every piece: Piece { result.tally(piece) == (old self).tally(piece) }

  @collapser.refuse_short_cycles()
  @finish()
}

// Returns the encoder, once it has the whole index.
pub fn Indexer.finish(take self) -> Encoder {
  claim every piece: Piece { result.tally(piece) == (old self).tally(piece) }

  if edit @first_rows is some(rows) and @streak.end() is some(row) { rows.push(row) }
  @pass_on_first_rows()
  @end_framer()
  last = @streak.end() else return @drain()
  corrected = @ending_with_correction(last)
  @add_stride(last)
  whole = @drain()
  is_better = corrected.count <= whole.count or corrected.bytes.size < whole.bytes.size
  if is_better { corrected } else { whole }
}

// The last piece may be a correction that hides a short cycle, or just happens to go on with a
// stride and makes the last frame differ. This returns the index that keeps it apart.
fn Indexer.ending_with_correction(self, last: Entry) -> Encoder {
  require @first_rows is none and @framer is none and @streak.count == 0
  claim every piece: Piece { result.tally(piece) == @tally(piece) + last.tally(piece) }

  var indexer = copy self
  if last.count > 1 { indexer.add_stride(last.slice(0, last.count - 1)) }
  var encoder = indexer.drain()
  encoder.add(Nest.of(Entry { first: last.last() }))
  encoder
}

// Empties the stages after the framer into the encoder.
fn Indexer.drain(take self) -> Encoder {
  require @first_rows is none and @framer is none and @streak.count == 0
  claim every piece: Piece { result.tally(piece) == (old self).tally(piece) }

  @flush_scatterer()
  (take @collapser).finish(edit @nesting.waiting)
  (take @nesting).drain()
}

fn Nesting.drain(take self) -> Encoder {
  claim every piece: Piece { result.tally(piece) == (old self).tally(piece) }

  @catch_up()
  @rows.flush(edit @stacking.waiting)
  (take @stacking).drain()
}

fn Stacking.drain(take self) -> Encoder {
  claim every piece: Piece { result.tally(piece) == (old self).tally(piece) }

  @catch_up()
  var nests = List<Nest>()
  @layers.flush(edit nests)
  @encoder.add_all(nests)
  take @encoder
}
