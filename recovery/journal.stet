// Finds the commits in a run, which may have been cut anywhere, and the highest that runs share.
//
// Only the last record is searched for. Each one says where the one before it ends, so the data
// between them is never read.

import ../storage/format { Index, Trailer }
import ../storage/record { Commit, Tail }
import ./history { History }

pub type Fault = damaged | no_commit

// `name` is the one that the file had throughout the attempt.
pub data Attempt { number: Size, name: Text }

// `trailer` is the last record's, which says whose run it is, and its latest attempt. The
// commits are those that it hasn't abandoned. `attempts` has the latest, and then those of the
// commits, going back. If it `has_lost_blocks`, later records couldn't be used.
pub type Journal {
  pub readonly trailer: Trailer,
  pub readonly commits: List<Commit>,
  pub readonly attempts: List<Attempt>,
  has_lost_blocks: Bool,
}
  claim every later in 0..@commits.size, earlier in 0..later {
    @commits[earlier].number < @commits[later].number
  }

  claim every commit in @commits {
    any each in @attempts { each.number == commit.attempt }
  }

pub fn Journal.read(run: [u8]) -> Journal fails Fault {
  // Each commit's attempt is listed, with the name that's in its record.
  claim if succeeds {
    every commit in result.commits { is_listed(commit, run, result.attempts) }
  }

  claim if succeeds and record.shows_loss(run, record.search(run).last_end) {
    result.has_lost_blocks
  }

  if format.is_closed_with_no_commit(run) { fail :no_commit }

  Tail { last_end, has_lost_blocks } = record.search(run)
  if last_end == 0 {
    fail if has_lost_blocks { Fault.damaged } else { :no_commit }
  }

  trailer = (record.decode(run[..last_end]) catch _ { fail :damaged }).segment.trailer
  var commits = List<Commit>(), attempts = List<Attempt>(), end = last_end
  while end > 0 {
    decreases end
    invariant every earlier in 0..commits.size, later in 0..earlier {
      commits[earlier].number < commits[later].number
    }

    found = record.decode(run[..end]) catch _ { fail :damaged }

    // The last record was a resume's if it repeats this one's number.
    if commits is [only] and only.end == last_end and only.number == found.number {
      commits.clear()
    }

    if commits.last() is some(later) and later.number <= found.number { fail :damaged }
    if not are_of_one_writer(found.segment.trailer, trailer) { fail :damaged }

    add_attempt(edit attempts, found.segment.trailer)
    commits.push(Commit { number: found.number, attempt: found.segment.trailer.attempt, end })
    end = found.previous
  }

  Journal { trailer, commits: commits.reversed(), attempts, has_lost_blocks }
}

// Whether lost blocks may have cost it a commit that's no higher than a ceiling.
pub fn Journal.may_lack_commit(self, ceiling: Int) -> Bool {
  @has_lost_blocks and @commits.all(commit => commit.number < ceiling)
}

spec fn is_listed(commit: Commit, run: [u8], attempts: [Attempt]) -> Bool {
  commit.end <= run.size
    and record.decode(run[..commit.end]) returns found
    and attempts.has(Attempt { number: commit.attempt, name: found.segment.trailer.name })
}

fn are_of_one_writer(a: Trailer, b: Trailer) -> Bool {
  a.worker == b.worker and a.workers == b.workers
}

// Takes the trailers of a run's records, from the last back. Only a resume can change the name.
fn add_attempt(edit attempts: List<Attempt>, trailer: Trailer) fails Fault {
  claim every each in old attempts { attempts.has(each) }
  claim if succeeds {
    attempts.has(Attempt { number: trailer.attempt, name: trailer.name })
  }

  if attempts.last() is some(later) and later.number <= trailer.attempt {
    if later.number != trailer.attempt or later.name != trailer.name { fail :damaged }
    return
  }

  attempts.push(Attempt { number: trailer.attempt, name: trailer.name })
}

pub spec fn Journal.agrees_with(self, other: Journal) -> Bool {
  every a in @attempts, b in other.attempts { a.number != b.number or a.name == b.name }
}

spec fn is_named(journals: [Journal], number: Int, name: Str) -> Bool {
  any each in journals, attempt in each.attempts {
    attempt.number == number and attempt.name == name
  }
}

// Returns the position of the first that has another name for some attempt than one before it does.
//
// It wouldn't do to compare their latest names, since a crash may leave a new one in only some of a
// file's runs. But every run has a commit from attempt 0, which tells unrelated files apart.
pub fn find_different_name(journals: [Journal]) -> Size? {
  claim (result is none) == every a in journals, b in journals { a.agrees_with(b) }

  var names = Map<Size, Text>()
  for position, each in journals {
    invariant every done in journals[..position], attempt in done.attempts {
      names.get(attempt.number) == attempt.name
    }

    invariant every number, name in names { is_named(journals, number, name) }

    for attempt in each.attempts {
      if names.get_or_insert(attempt.number, attempt.name) != attempt.name { return position }
    }
  }

  none
}

// Whether it has a commit of this number that was made in this attempt.
pub spec fn Journal.has(self, number: Int, attempt: Int) -> Bool {
  any each in @commits { each.number == number and each.attempt == attempt }
}

pub spec fn is_shared(journals: [Journal], number: Int, attempt: Int) -> Bool {
  every each in journals { each.has(number, attempt) }
}

// Returns the place of its own commit that has the number and attempt of another worker's.
fn Journal.find(self, wanted: Commit) -> Size? {
  claim (result is not none) == @has(wanted.number, wanted.attempt)

  at = @commits.partition_point(each => each.number < wanted.number)
  found = try @commits.get(at)
  if found.number == wanted.number and found.attempt == wanted.attempt { at } else { none }
}

// Returns the first worker's part of the highest shared commit that's no higher than a ceiling.
pub fn highest_shared(journals: [Journal], ceiling: Int) -> Commit? {
  require not journals.is_empty()
  claim if result is some(found) {
    found.number <= ceiling and is_shared(journals, found.number, found.attempt)
  }

  claim every number: Int, attempt: Int {
    if number <= ceiling and is_shared(journals, number, attempt) {
      result is some(found) and found.number >= number
    }
  }

  journals[0].commits.last_where(commit => {
    commit.number <= ceiling and journals.all(each => each.find(commit) is not none)
  })
}

// A worker's index as of one of its commits, and the history that a writer could go on with.
pub data Replay { index: Index, resume_point: ResumePoint }
pub data ResumePoint { commit: Commit, history: History }

// Joins the segments up to a shared commit. This has to be the run that the journal was read from.
pub fn Journal.replay(self, run: [u8], shared: Commit) -> Replay {
  claim result.resume_point.commit.number == shared.number

  last = @find(shared) else panic("every worker has a shared commit")
  var history = History.new(), index = Index { trailer: @trailer, nests: [], scatters: [] }
  for commit in @commits[..=last] {
    found = record.decode(run[..commit.end]) catch _ { panic("this record has been read before") }
    index.nests.append(history.add(found.segment, run))
    index.scatters.extend(found.segment.scatters)
  }

  (nests, encoder) = (copy history).finish()
  index.nests.append(nests)
  index.trailer.index_size = encoder.bytes.size
  Replay { index, resume_point: ResumePoint { commit: @commits[last], history } }
}
