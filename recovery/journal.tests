// Records that no Writer made, though their checksums are right.

import ../entries/entry { Piece }
import ../manywriters { File }
import ../storage/device { Stream }
import ../storage/format { Encoder }
import ../storage/record { Record }

const usual = Trailer { worker: 0, workers: 1, data_end: 0, index_size: 0, is_in_record: true }

// A segment that has a scatter of two bytes, which may say that it's elsewhere in the run.
data Made { number: Size, trailer: Trailer = usual, previous: Size? = none, address: Size? = none }

fn run_of(segments: [Made]) -> device.Run {
  var stream = Stream.new(1), end: Size = 0
  stream.write(format.header)
  for each in segments {
    start = stream.size()
    stream.write("dd")

    var encoder = Encoder.new()
    first = Piece { offset: 0, length: 1, sequence: 0, address: each.address else start }
    encoder.add_scatter(first, [0])
    trailer = Trailer {
      ..each.trailer,
      data_end: start + 2,
      index_size: encoder.bytes.size,
      skipped: start - format.header.size,
    }

    segment = Index { trailer, nests: [], scatters: [] }
    made = Record { number: each.number, previous: each.previous else end, segment }
    end = made.append_to(edit stream, encoder.bytes)
  }

  stream.run
}

test "made-up records that fit together are recovered" {
  recovered = File.recover([run_of([Made { number: 5 }, Made { number: 6 }])])
  expect recovered.commit == 6 and recovered.file.read(0, 9) == "dd".bytes
}

test "a record that can't follow the one before it is refused" {
  next = Made { number: 6 }
  forged = each(
    Made { number: 4 },
    Made { ..next, previous: 9 },
    Made { ..next, previous: run_of([next, next]).bytes.size },
    Made { ..next, previous: entry.max_size },
    Made { ..next, address: format.header.size },
    Made { ..next, trailer: Trailer { ..usual, name: "other" } },
    Made { ..next, trailer: Trailer { ..usual, workers: 2 } },
    Made { ..next, trailer: Trailer { ..usual, attempt: entry.max_size } },
    Made { ..next, trailer: Trailer { ..usual, is_in_record: false } },
  )

  expect Journal.read(run_of([Made { number: 5 }, forged]).bytes) fails :damaged
}

test "only the last record may repeat a number, as a resume's does" {
  (first, next) = (Made { number: 5 }, Made { number: each(5, 6) })
  expect Journal.read(run_of([first, first]).bytes).commits.size == 1
  expect Journal.read(run_of([first, first, next]).bytes) fails :damaged
}

// The first worker's commit in an attempt, or the second's.
fn named(number: Size, attempt: Size, name: Str, worker: Size = 0) -> Made {
  Made { number, trailer: Trailer { ..usual, worker, workers: 2, attempt, name } }
}

test "a run's name may change from one attempt to a later one" {
  made = [named(1, 0, "a"), named(2, 0, "a"), named(3, 2, "b"), named(4, 3, "a")]
  attempts = Journal.read(run_of(made).bytes).attempts
  expect attempts.map(each => "{each.number}{each.name}") == ["3a", "2b", "0a"]
}

test "a run's attempts never go back" {
  run = run_of([named(1, 2, "a"), named(2, 1, each("a", "b"))])
  expect Journal.read(run.bytes) fails :damaged
}

test "runs recover under their latest name, unless they have two for one attempt" {
  first = run_of([named(1, 0, "a"), named(2, 1, "b")])
  expect File.recover([first, run_of([named(1, 0, "a", 1)])]).file.name == "b"
  expect File.recover([first, run_of([named(1, 0, "a", 1), named(2, 2, "c", 1)])]).file.name == "c"

  (origin, next) = each(("a", "c"), ("c", "b"))
  second = run_of([named(1, 0, origin, 1), named(2, 1, next, 1), named(3, 2, "b", 1)])
  expect File.recover([first, second]) fails :different_name(1)
}
