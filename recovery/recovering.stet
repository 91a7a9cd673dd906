// Recovers a file from its workers' commits, and resumes writing it.

part of manywriters

import ./journal { Attempt, Journal, ResumePoint }

// A file as it was at a commit. `latest_attempt` is the highest that any of its runs has begun. It
// can't be copied, since each copy would resume as the same attempt.
pub unique type Recovered {
  pub readonly file: File,
  pub readonly commit: Int,
  latest_attempt: Size,
  workers: List<ResumePoint>,
}

// Takes every worker's run, in any order, closed or not. It gives the file as of the highest commit
// that they all made in one attempt, and that's no higher than the ceiling. The file has the name
// that it had in the latest attempt that any of them has begun.
//
// A run that has lost blocks from before a commit is damaged, unless the ceiling is no higher than
// its last commit before them.
pub fn File.recover(take runs: List<Run>, ceiling: Int = Int.max_value()) -> Recovered
    fails OpenError {
  // Every run has the commit that's told, from one attempt, in which they all had one name.
  claim if succeeds {
    result.commit <= ceiling and any attempt: Attempt {
      every run in old runs {
        Journal.read(run.bytes) returns found
          and found.has(result.commit, attempt.number)
          and found.attempts.has(attempt)
          and found.trailer.attempt <= result.latest_attempt
      }
    }
  }

  // The file's name is from the latest attempt.
  claim if succeeds {
    any run in old runs {
      Journal.read(run.bytes) returns found
        and found.trailer.attempt == result.latest_attempt
        and found.trailer.name == result.file.name
    }
  }

  // Only a ceiling goes back past lost blocks.
  claim if succeeds {
    every run in old runs {
      if record.shows_loss(run.bytes, record.search(run.bytes).last_end) {
        Journal.read(run.bytes) returns found
          and any kept in found.commits { ceiling <= kept.number }
      }
    }
  }

  var journals =
    all_accepted(parallel.filled_by(runs.size, at => read_journal(runs[at], at, ceiling)))
  trailers = journals.map(each => each.trailer)
  if journal.find_different_name(journals) is some(position) { fail :different_name(position) }

  ordered = in_worker_order(runs, trailers)
  shared = journal.highest_shared(journals, ceiling) else fail :no_shared_commit
  spec made_in = journals[0].attempts.first_where(each => each.number == shared.attempt)
  prove made_in is some(attempt) and every each in journals {
    each.has(shared.number, attempt.number) and each.attempts.has(attempt)
  }

  journals.sort_by_int(each => each.trailer.worker)
  replays = parallel.filled_by(ordered.size, at => journals[at].replay(ordered[at].bytes, shared))

  var indexes = List<Index>(), workers = List<ResumePoint>()
  for each in take replays {
    indexes.push(take each.index)
    workers.push(take each.resume_point)
  }

  latest = trailers.max_by(each => each.attempt) else panic("a file has a worker")
  file = File.merge(latest.name, ordered, indexes)
  Recovered { file, commit: shared.number, latest_attempt: latest.attempt, workers }
}

// Begins a new attempt, and returns a writer for each worker, in order. Each appends to its old
// run, where whatever came after the recovered commit is now abandoned.
//
// The file keeps its name unless it's given a new one. Give each copy of a file its own, so that
// their runs can't be mixed.
pub fn Recovered.resume(take self, name: Str? = none) -> List<Writer> {
  claim result.size == old @file.runs.size and every worker, writer in result {
    writer.worker == worker
      and writer.name == (name else old @file.name)
      and writer.attempt > old @latest_attempt
      and writer.goes_on_from(old @file.runs[worker])
  }

  // The name is on the device, and has no bearing on the pieces that each writer begins with.
  claim every worker, writer in result {
    writer.has_saved_name() and writer.begins_with((old @workers)[worker].history)
  }

  (workers, attempt) = (@workers.size, @latest_attempt + 1)
  var writers = List<Writer>()
  for worker, run in take @file.runs {
    invariant writers.size == worker and every at, done in writers {
      done.worker == at
        and done.name == (name else old @file.name)
        and done.attempt == attempt
        and done.goes_on_from(old @file.runs[at])
    }

    ResumePoint { commit, history } = @workers[worker]
    var writer = Writer {
      worker,
      workers,
      name: name else @file.name,
      attempt,
      last_commit: commit,
      history,
      indexer: Indexer.new(),
      segment_start: run.bytes.size,
      stream: Stream.after(run),
    }

    // With just one record, damage that hid it would bring the abandoned commits back.
    _ = writer.end_segment(commit.number)
    _ = writer.end_segment(commit.number)
    writers.push(writer)
  }

  writers
}

spec fn Writer.goes_on_from(self, run: Run) -> Bool {
  @run().bytes.starts_with(run.bytes) and @run().block_size == run.block_size
}

spec fn Writer.has_saved_name(self) -> Bool {
  if record.decode(@run().bytes) returns found { found.segment.trailer.name == @name }
}

spec fn Writer.begins_with(self, history: History) -> Bool {
  every piece: Piece { @tally(piece) == history.tally(piece) }
}

fn read_journal(run: Run, position: Size, ceiling: Int) -> Reading<Journal> {
  claim if result is :accepted(accepted) {
    Journal.read(run.bytes) returns found
      and found == accepted
      and not found.may_lack_commit(ceiling)
  }

  found = Journal.read(run.bytes) catch fault {
    return :refused(match fault {
      :no_commit => OpenError.no_commit(position)
      :damaged => :damaged_index(position)
    })
  }

  if found.may_lack_commit(ceiling) { :refused(:damaged_index(position)) } else { :accepted(found) }
}
