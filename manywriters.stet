// Lets many workers write scattered pieces of one file, while the device sees only appends.
//
// Each worker has a Writer, which shares nothing with the others. It appends the pieces to a run of
// blocks, and ends the run with an index of where they belong. File.open merges those indexes.
// A worker may also commit as it goes, and File.recover then needs no run to be closed.

pub module

part recovery/recovering

import parallel
import ./entries/entry { Piece }
import ./merging/effort { Effort }
import ./merging/merge
import ./reading/strata { Strata }
import ./recovery/history { History }
import ./storage/device { Stream }
import ./storage/format { Encoder, Index, Trailer }
import ./storage/record { Commit, Record }
import ./writing/indexer { Indexer }

// One worker's blocks on the simulated device.
pub type Run = device.Run
pub type BlockSize = device.BlockSize

pub const max_file_size = entry.max_size

pub type WriteError = offset_out_of_range(Int) | negative_sequence(Int)

WriteError is Shown {
  fn text(self) -> Text {
    match self {
      :offset_out_of_range(offset) => "a write at {offset} would be outside 0 to {max_file_size}"
      :negative_sequence(sequence) => "the sequence number {sequence} is negative"
    }
  }
}

pub type CommitError = negative_number(Int) | not_higher(number: Int, last: Int)

CommitError is Shown {
  fn text(self) -> Text {
    match self {
      :negative_number(number) => "the commit number {number} is negative"
      :not_higher(number, last) => "commit {number} isn't higher than the last, which was {last}"
    }
  }
}

// The indexer has the pieces of the open segment, which begins at `segment_start` in the run, and
// `history` has those of any earlier ones.
pub unique type Writer {
  worker: Size,
  workers: Size,
  name: Text,
  stream: Stream,
  indexer: Indexer,
  attempt: Size = 0,
  last_commit: Commit? = none,
  segment_start: Size = format.header.size,
  history: History? = none,
}
  claim @indexer.expects(@stream.size())

// Starts the run of one of the file's workers, which are numbered from 0. Each run records how many
// workers there are, so that a lost one can't pass for a gap in the file. It records the file's
// name too, which is any text, so that it can't pass for a run of another file.
pub fn Writer.new(
  worker: Size,
  workers: Size,
  block_size: BlockSize = device.default_block_size,
  name: Str = "",
) -> Writer {
  require worker < workers
  claim every piece: Piece { result.tally(piece) == 0 }
  claim result.written() == format.header.bytes and result.name == name

  var stream = Stream.new(block_size)
  stream.write(format.header)
  Writer { worker, workers, name, stream, indexer: Indexer.new() }
}

// Writes bytes at an offset in the file. Where writes overlap, the higher sequence number wins. If
// those are equal, the higher worker wins, and then the later write.
//
// For the smallest index, give a whole checkpoint one sequence number, or numbers that step evenly.
pub inline fn Writer.write(edit self, offset: Int, bytes: [u8], sequence: Int) fails WriteError {
  claim succeeds == (offset >= 0 and offset + bytes.size <= 1 << 56 and sequence >= 0)
  claim if fails { identical(self, old self) } else { @written() == (old self).written() + bytes }
  claim @run().bytes.starts_with((old self).run().bytes)

  // The index gains this piece, and nothing else.
  claim if succeeds {
    every each: Piece {
      @tally(each)
        == (old self).tally(each) + Int(
          each.offset == offset
            and each.length == bytes.size
            and each.sequence == sequence
            and each.address == (old self).written().size
        )
    }
  }

  if offset < 0 or offset > max_file_size - bytes.size { fail :offset_out_of_range(offset) }
  if sequence < 0 { fail :negative_sequence(sequence) }
  if bytes.is_empty() { return }

  piece = Piece { offset, length: bytes.size, sequence, address: @stream.size() }
  @stream.write(bytes)
  @indexer.add(piece)
}

// The blocks that have reached the device so far. The last partial block and the index haven't.
pub fn Writer.run(self) -> read Run { @stream.run }

// Puts all the writes so far on the device, with a record that they can be recovered from. A file
// is recovered as of a number that every worker has committed, such as a step.
pub fn Writer.commit(edit self, number: Int) fails CommitError {
  claim succeeds == (number >= 0 and number > (old @last_commit?.number else -1))
  claim if fails { identical(self, old self) } else { @last_commit?.number == number }
  claim @run().bytes.starts_with(if fails { (old self).run().bytes } else { (old self).written() })
  claim every piece: Piece { @tally(piece) == (old self).tally(piece) }

  // Its record is on the device, and the next one will point back to it.
  claim if succeeds {
    @last_commit?.end == @run().bytes.size
      and record.search(@run().bytes).last_end == @run().bytes.size
  }

  claim if succeeds and record.decode(@run().bytes) returns found {
    found.number == number and (old self).is_recorded_by(found, @run().bytes)
  }

  claim if succeeds {
    every piece: Piece { @indexer.tally(piece) == 0 }
  }

  if number < 0 { fail :negative_number(number) }
  if @last_commit is some(last) and number <= last.number { fail :not_higher(number, last.number) }

  end = @end_segment(number)
  @last_commit = Commit { number, attempt: @attempt, end }
}

// Appends a record of the open segment, and returns where that ends.
fn Writer.end_segment(edit self, number: record.Number) -> Size {
  claim @run().bytes.starts_with((old self).written())
  claim @run().block_size == (old self).run().block_size
  claim every piece: Piece {
    @tally(piece) == (old self).tally(piece) and @indexer.tally(piece) == 0
  }

  claim result == @run().bytes.size and record.search(@run().bytes).last_end == result
  claim if record.decode(@run().bytes) returns found {
    found.number == number and (old self).is_recorded_by(found, @run().bytes)
  }

  (segment, encoder) = @move_segment_to_history()
  made = Record { number, previous: @last_commit?.end else 0, segment }
  end = made.append_to(edit @stream, encoder.bytes)
  @segment_start = @stream.size()
  end
}

// Empties the indexer into the history, and returns the open segment's index, decoded and encoded.
fn Writer.move_segment_to_history(edit self) -> (Index, Encoder) {
  claim every piece: Piece {
    @tally(piece) == (old self).tally(piece)
      and @indexer.tally(piece) == 0
      and result.1.tally(piece) == (old @indexer).tally(piece)
  }

  encoder = replace(edit @indexer, Indexer.new()).finish_segment()
  trailer = @trailer(encoder, skipped: @segment_start - format.header.size)
  (segment, bytes) = format.read_back(encoder, Trailer { ..trailer, is_in_record: true })
  var earlier = @history.take() else History.new()
  _ = earlier.add(segment, bytes)
  @history = earlier
  (segment, encoder)
}

// Whether the record that ends a run follows its last commit, and has just the pieces since then.
spec fn Writer.is_recorded_by(self, found: Record, run: [u8]) -> Bool {
  found.previous == (@last_commit?.end else 0)
    and found.segment.trailer.attempt == @attempt
    and found.segment.trailer.name == @name
    and every piece: Piece { found.tally(run, piece) == @indexer.tally(piece) }
}

// The trailer for an index of all its data so far, but for `skipped` bytes.
fn Writer.trailer(self, index: Encoder, skipped: Size) -> Trailer {
  Trailer {
    worker: @worker,
    workers: @workers,
    data_end: @stream.size(),
    index_size: index.bytes.size,
    name: @name,
    attempt: @attempt,
    skipped,
  }
}

// Appends the last of the data and the index, and returns the finished run. This isn't a commit.
pub fn Writer.close(take self) -> Run {
  claim result.bytes.starts_with((old self).written())

  // The run's index has each piece that was written exactly once, and no others.
  claim if format.decode(result.bytes) returns index {
    index.trailer.worker == old @worker
      and index.trailer.workers == old @workers
      and index.trailer.name == old @name
      and index.trailer.attempt == old @attempt
      and every piece: Piece { index.tally(result.bytes, piece) == (old self).tally(piece) }
  }

  (encoder, skipped) = @take_whole_index()
  trailer = @trailer(encoder, skipped)
  var stream = take @stream
  stream.write(encoder.bytes)
  run = stream.finish(format.encode_trailer(trailer, encoder.bytes))
  prove format.is_run_of(run.bytes, trailer, encoder.bytes)
  run
}

// Returns the index of all its pieces, and how many bytes of records and abandoned writes lie among
// them.
fn Writer.take_whole_index(edit self) -> (Encoder, Size) {
  claim every piece: Piece { result.0.tally(piece) == (old self).tally(piece) }

  if @history is none { return (replace(edit @indexer, Indexer.new()).finish(), 0) }

  _ = @move_segment_to_history()
  whole = @history.take() else panic("the history has just had a segment")
  skipped = @stream.size() - format.header.size - whole.data_size
  (whole.finish().1, skipped)
}

// The run's header, and then all the bytes that the worker has written, in order.
pub spec fn Writer.written(self) -> [u8] { @stream.written() }

// How many times its index has a piece.
spec fn Writer.tally(self, piece: Piece) -> Int {
  (@history?.tally(piece) else 0) + @indexer.tally(piece)
}

// A position is a place in the list of runs, since a broken run can't say whose it is. Only
// recovering gives the last two.
pub type OpenError =
  | unfinished_run(position: Size)
  | damaged_index(position: Size)
  | different_name(position: Size)
  | different_worker_count(position: Size)
  | repeated_worker(worker: Size)
  | missing_worker(worker: Size)
  | different_attempt(position: Size)
  | no_commit(position: Size)
  | no_shared_commit

OpenError is Shown {
  fn text(self) -> Text {
    match self {
      :unfinished_run(position) => "run {position} wasn't closed, or has lost its end"
      :damaged_index(position) => "the index of run {position} is damaged"
      :different_name(position) => "run {position} and an earlier run disagree on the file's name"
      :different_worker_count(position) => "runs 0 and {position} disagree on the number of workers"
      :repeated_worker(worker) => "worker {worker} has more than one run"
      :missing_worker(worker) => "the run of worker {worker} is missing"
      :different_attempt(position) => "runs 0 and {position} were closed in different attempts"
      :no_commit(position) => "run {position} has no commit"
      :no_shared_commit => "the runs share no commit that can be recovered"
    }
  }
}

// The file that the workers wrote. It keeps their runs in order of worker.
pub type File {
  pub readonly name: Text,
  runs: List<Run>,
  strata: Strata,
  pub readonly index_size: IndexSize,
}

// Whether these are the bytes that its merged index has from an offset on, with zeros in the gaps.
spec fn File.has(self, offset: Int, bytes: [u8]) -> Bool { @strata.gives(@runs, offset, bytes) }

// The entries and bytes of all the workers' indexes on the device, and the extents that they were
// merged into, which are most of an open file's own memory.
pub data IndexSize { entries: Size, bytes: Size, extents: Size }

// Merges the indexes of all the workers' runs, which may come in any order. It reads none of the
// data.
pub fn File.open(take runs: List<Run>) -> File fails OpenError {
  // Every run has to decode, and runs with different names never open as one file.
  claim if succeeds {
    every run in old runs {
      format.decode(run.bytes) returns index and index.trailer.name == result.name
    }
  }

  // Nor do runs that were closed in different attempts.
  claim if succeeds {
    every a in old runs, b in old runs {
      format.decode(a.bytes) returns first
        and format.decode(b.bytes) returns second
        and first.trailer.attempt == second.trailer.attempt
    }
  }

  var indexes = all_accepted(parallel.filled_by(runs.size, at => read_index(runs[at], at)))
  trailers = indexes.map(index => index.trailer)
  name = shared_name(trailers)
  ordered = in_worker_order(runs, trailers)
  if trailers.find_where(each => each.attempt != trailers[0].attempt) is some(position) {
    fail :different_attempt(position)
  }

  indexes.sort_by_int(index => index.trailer.worker)
  File.merge(name, ordered, indexes)
}

// The runs and their indexes have to be in order of worker.
fn File.merge(take name: Text, take runs: List<Run>, take indexes: List<Index>) -> File {
  claim result.name == old name and result.runs == old runs

  entries = indexes.sum(index => index.nests.size + index.scatters.size)
  bytes = indexes.sum(index => index.trailer.index_size)
  var allowed = Effort.new(indexes)
  merged = merge.strata_of(indexes, runs, edit allowed)
  index_size = IndexSize { entries, bytes, extents: merged.extent_count() }
  File { name, runs, strata: merged, index_size }
}

// What came of reading one run. An error is a result here, since a proof can't follow a parallel
// closure that fails.
type Reading<Found> = accepted(Found) | refused(OpenError)

// Returns what was found in each run, or fails with the first error.
fn all_accepted<Found: Owned>(take readings: List<Reading<Found>>) -> List<Found> fails OpenError {
  claim if succeeds {
    result.size == old readings.size
      and every at, found in result { identical((old readings)[at], :accepted(found)) }
  }

  var accepted = List<Found>()
  for position, each in take readings {
    invariant accepted.size == position
      and every at, found in accepted { identical((old readings)[at], :accepted(found)) }

    match take each {
      :accepted(found) => accepted.push(found)
      :refused(error) => fail error
    }
  }

  accepted
}

fn read_index(run: Run, position: Size) -> Reading<Index> {
  claim if result is :accepted(found) { format.decode(run.bytes) returns index and index == found }

  :accepted(format.decode(run.bytes) catch fault {
    return :refused(match fault {
      :unfinished => OpenError.unfinished_run(position)
      :damaged => :damaged_index(position)
    })
  })
}

// Fails unless all the runs have the first one's name.
fn shared_name(trailers: [Trailer]) -> Text fails OpenError {
  claim if succeeds {
    every each in trailers { each.name == result }
  }

  first = trailers.first() else fail :missing_worker(0)
  if trailers.find_where(each => each.name != first.name) is some(position) {
    fail :different_name(position)
  }

  first.name
}

// Fails unless every worker has exactly one run.
fn in_worker_order(take runs: List<Run>, trailers: [Trailer]) -> List<Run> fails OpenError {
  require runs.size == trailers.size
  claim if succeeds {
    result.size == trailers.size and every position, each in trailers {
      each.workers <= result.size and result.get(each.worker) == (old runs)[position]
    }
  }

  claim if succeeds {
    every worker in 0..trailers.size {
      any each in trailers { each.worker == worker }
    }
  }

  workers = trailers.first()?.workers else fail :missing_worker(0)
  if trailers.find_where(each => each.workers != workers) is some(position) {
    fail :different_worker_count(position)
  }

  var numbered = List<(Size, Run)>()
  for position, run in take runs {
    invariant numbered.size == position
    invariant every at, each in numbered {
      each.0 == trailers[at].worker and each.1 == (old runs)[at]
    }

    numbered.push((trailers[position].worker, run))
  }

  numbered.sort_by_int(each => each.0)

  var ordered = List<Run>()
  spec sorted = numbered
  for at, (worker, run) in take numbered {
    invariant ordered.size == at
      and every done in 0..at { sorted[done].0 == done and sorted[done].1 == ordered[done] }

    if worker < ordered.size { fail :repeated_worker(worker) }
    if worker > ordered.size { fail :missing_worker(ordered.size) }
    ordered.push(run)
  }

  if ordered.size < workers { fail :missing_worker(ordered.size) }
  ordered
}

// Where the last written byte ends.
pub fn File.size(self) -> Size { @strata.size }

// Returns `size` bytes from an offset, or fewer if the file ends first.
pub fn File.read(self, offset: Size, size: Size) -> List<u8> {
  claim result.size == min(size, max(@size() - offset, 0)) and @has(offset, result)

  var out = List.filled(@available(offset, size), u8(0))
  _ = @read_into(offset, edit out)
  out
}

// Fills `out` from an offset, and returns how many bytes that was. If the file ends first, the rest
// of `out` is left as it was.
pub inline fn File.read_into(self, offset: Size, edit out: [u8]) -> Size {
  claim min(out.size, @size() - offset) <= result <= out.size
  claim @has(offset, out[..result]) and out[result..] == (old out)[result..]

  if @strata.read_small(@runs, offset, edit out) { out.size } else { @read_any(offset, edit out) }
}

fn File.read_any(self, offset: Size, edit out: [u8]) -> Size {
  claim min(out.size, @size() - offset) <= result <= out.size
  claim @has(offset, out[..result]) and out[result..] == (old out)[result..]

  size = @available(offset, out.size)
  @strata.read(@runs, offset, edit out[..size])
  size
}

fn File.available(self, offset: Size, wanted: Size) -> Size {
  min(wanted, max(@size() - offset, 0))
}
