// Jobs that write, commit, close, crash and resume at random, compared with a plain version that's
// written from the rules.

import manywriters { File, Run, Writer }
import random

import ./helpers/runs { close_all, cut }
import ./helpers/model { Write, plain_file }

data Commit { number: Int, attempt: Int }
data Resume { from: Commit, attempt: Int, name: Text }
type Event = wrote(Write) | committed(Commit) | resumed(Resume)

// All that a worker did, each with the bytes that its run has to have for that to count.
type Log = List<(Event, Int)>

// The writes and commits that haven't been abandoned.
fn kept(log: Log) -> List<Event> {
  var events = List<Event>()
  for (event, _) in log {
    if event is :resumed(resume) {
      events.truncate(1 + (events.find(:committed(resume.from)) else panic("it was shared")))
    } else {
      events.push(event)
    }
  }

  events
}

fn highest_shared(logs: [Log], ceiling: Int) -> Commit? {
  all = logs.map(kept)
  all[0]
    .filter_map(event => if event is :committed(commit) { commit } else { none })
    .filter(commit => commit.number <= ceiling and all.all(each => each.has(:committed(commit))))
    .max_by(commit => commit.number)
}

// The name from the last resume that any run still has.
fn name_of(logs: [Log]) -> Text {
  resumes = logs.join([]).filter_map(each => if each.0 is :resumed(resume) { resume } else { none })
  resumes.max_by(resume => resume.attempt)?.name else "md"
}

// The file as of a commit, or with every write that's kept.
fn file_at(logs: [Log], commit: Commit?) -> List<u8> {
  var writes = List<Write>()
  for log in logs {
    for event in kept(log) {
      if event is :committed(made) and made == commit { break }
      if event is :wrote(write) { writes.push(write) }
    }
  }

  plain_file(writes)
}

// A frame, irregular pieces, a scatter or a saved run.
fn any_writes(edit rng: random.Rng, worker: Size, step: Int, saved: Run) -> List<Write> {
  piece = Write { worker, offset: rng.below(200), bytes: rng.bytes(2), sequence: rng.below(9) }
  match rng.below(12) {
    0 => []
    1 => [Write { ..piece, bytes: copy saved.bytes.first_items(2000) }]
    2 => List.filled_by(rng.below(5), _ => Write { ..piece, offset: rng.below(200) })
    3 => List.filled_by(80, at => Write { ..piece, offset: 8 * at + 2 * rng.below(4) })
    else => List.filled_by(4, at => {
      Write { worker, offset: 25 * step + 6 * at + 2 * worker, bytes: rng.bytes(2), sequence: step }
    })
  }
}

fn work(edit rng: random.Rng, edit writers: [Writer], edit logs: [Log], from: Int, attempt: Int) {
  for number in from..from + rng.below(8) {
    for worker in 0..writers.size {
      for write in any_writes(edit rng, worker, number, writers[rng.below(writers.size)].run()) {
        writers[worker].write(write.offset, write.bytes, write.sequence)
        logs[worker].push((:wrote(write), writers[worker].run().bytes.size))
      }

      if number > 0 and rng.chance(0.2) { continue }

      writers[worker].commit(number)
      logs[worker].push((:committed(Commit { number, attempt }), writers[worker].run().bytes.size))
    }
  }
}

// Often it's cut within a block of where something reached the device.
fn crash(edit rng: random.Rng, run: Run, edit log: Log) -> Run {
  near = (rng.choice(log)?.1 else 0) / run.block_size + rng.between(-1, 1)
  blocks = match rng.below(6) {
    0 => rng.between(0, run.block_count())
    1 => near.clamp(0, run.block_count())
    else => run.block_count()
  }

  log.retain(each => each.1 <= blocks * run.block_size)
  cut(run, blocks)
}

fn expect_same_as_plain(edit rng: random.Rng) {
  workers = rng.between(1, 3)
  var logs = List.filled(workers, Log()), next = 0
  var writers = List.filled_by(workers, worker => {
    Writer.new(worker, workers, [1, 3, 8, 16, 100, 512][rng.below(6)], "md")
  })

  for attempt in 0..6 {
    work(edit rng, edit writers, edit logs, next, attempt)
    closed = close_all(writers)
    opened = File.open(closed)
    expect opened.read(0, 9999) == file_at(logs, none) and opened.name == name_of(logs)

    runs = List.filled_by(workers, worker => crash(edit rng, closed[worker], edit logs[worker]))
    if logs.find_where(log => not log.any(each => each.0 is :committed(_))) is some(position) {
      _ = File.recover(runs) catch error {
        expect error == :no_commit(position)
        return
      }

      panic("a run with no commit was recovered")
    }

    ceiling = if rng.chance(0.3) { rng.below(next + 8) } else { Int.max_value() }
    shared = highest_shared(logs, ceiling) else panic("every worker has commit 0")
    recovered = File.recover(runs.reversed(), ceiling)
    expect recovered.commit == shared.number and recovered.file.name == name_of(logs)
    expect recovered.file.read(0, 9999) == file_at(logs, shared)

    names: List<Text> = ["md", "", "hot", "x".repeat(600)]
    given: Text? = if rng.chance(0.5) { names[rng.below(4)] } else { none }
    resume = Resume { from: shared, attempt: attempt + 1, name: given else name_of(logs) }
    writers = recovered.resume(given)
    next = shared.number + 1
    for worker, run in runs {
      added = writers[worker].run().bytes.strip_prefix(run.bytes) else panic("a block was changed")

      // A resume that's cut short counts once its first record is whole.
      record_size = 4 + (added.find_bytes("MWFR") else panic("the resume is on the device"))
      logs[worker].push((:resumed(resume), run.bytes.size + record_size))
    }
  }
}

test "however a job crashes and resumes, its files have just the right writes and name" (
  seed: u64,
) {
  var rng = random.new(seed)
  for _ in 0..5 { expect_same_as_plain(edit rng) }
}
