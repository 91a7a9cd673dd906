import ../entries/entry { Entry, Piece, Step }
import ../tests/helpers/pieces { sorted_pieces }

fn row(offset: Int, count: Int) -> Entry {
  step = if count > 1 { Step { offset: 2 } } else { Step {} }
  Entry { first: Piece { offset, length: 1, sequence: 0, address: offset }, step, count }
}

// Nests the entries, and checks that the nests stand for exactly those.
fn nested(entries: [Entry]) -> List<Nest> {
  var nester = Nester.new(), nests = List<Nest>()
  for entry in entries { nester.add(Nest.of(entry), edit nests) }
  nester.flush(edit nests)
  expect sorted_pieces(nests) == sorted_pieces(entries.map(entry => Nest.of(entry)))
  nests
}

// Each frame has a single piece, and then rows that are evenly spaced and of one shape.
fn frames(count: Int, parts: Int) -> List<Entry> {
  List.filled_by(count * parts, at => {
    row(at / parts * 10_000 + at % parts * 100, if at % parts == 0 { 1 } else { 5 })
  })
}

test "each part of a frame is one nest, whatever comes before and after the frames" {
  parts = each(1..17)
  entries = [row(0, 9)] + frames(each(4, 5, 70, 140), parts)[parts..] + [row(9_000_000, 1)]
  expect nested(entries).size == parts + 2
}

test "two rows of one shape are a nest, but two single pieces aren't" {
  expect nested([row(0, 3), row(50, 3)]).size == 1
  expect nested([row(0, 1), row(50, 1)]).size == 2
}

test "a frame that's different splits each nest in two" {
  var entries = frames(200, 2)
  entries[201].count += 1

  // Single pieces make one row.
  expect nested(entries).map(nest => if nest.count > 6 { nest.count } else { nest.starts.count })
    == [101, 100, 1, 99, 99]
}

test "many nests of one shape are cut along their shortest side" {
  (layers, rows, count) = (each(3, 16, 17, 30, 200), each(2, 5, 25), each(3, 20))
  given = List.filled_by(layers, at => {
    starts = Entry {
      ..row(at * 10_000, rows),
      step: Step { offset: 100, sequence: 1, address: 50 },
    }

    Nest { starts, step: Step { offset: 2, address: 1 }, count }
  })

  var nester = Nester.new(), nests = List<Nest>()
  for each in given { nester.add(each, edit nests) }
  nester.flush(edit nests)
  expect sorted_pieces(nests) == sorted_pieces(given)
  expect nests.size == min(layers, min(rows, count))
}
