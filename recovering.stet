// Recovers a file from its workers' commits.

part of manywriters

import ./journal { Journal }

// A file as it was at a commit.
pub type Recovered { pub readonly file: File, pub readonly commit: Int }

// Takes every worker's run, in any order, closed or not. It gives the file as of the highest commit
// that they all made in one attempt, and that's no higher than the ceiling.
pub fn File.recover(take runs: List<Run>, ceiling: Int = Int.max_value()) -> Recovered
    fails OpenError {
  var journals = read_journals(runs)
  trailers = journals.map(each => each.trailer)
  name = shared_name(trailers)
  ordered = in_worker_order(runs, trailers)
  shared = journal.highest_shared(journals, ceiling) else fail :no_shared_commit
  journals.sort_by_int(each => each.trailer.worker)
  indexes = parallel.filled_by(ordered.size, at => journals[at].replay(ordered[at].bytes, shared))
  Recovered { file: File.merge(name, ordered, indexes), commit: shared.number }
}

fn read_journal(run: Run) -> Decoded<Journal, journal.Fault> {
  :accepted(Journal.read(run.bytes) catch fault { return :refused(fault) })
}

fn read_journals(runs: [Run]) -> List<Journal> fails OpenError {
  claim if succeeds {
    result.size == runs.size and every position, run in runs {
      Journal.read(run.bytes) returns found and found == result[position]
    }
  }

  decoded = parallel.filled_by(runs.size, position => read_journal(runs[position]))
  spec all = decoded
  var journals = List<Journal>()
  for position, each in take decoded {
    invariant journals.size == position
      and every at, found in journals { all[at] == :accepted(found) }

    match take each {
      :accepted(found) => journals.push(found)
      :refused(:damaged) => fail :damaged_index(position)
      :refused(:no_commit) => fail :no_commit(position)
    }
  }

  journals
}
