import random

import ../entries/entry { Entry, Step }
import ../tests/helpers/pieces { sorted_pieces }

fn row(offset: Int, count: Int = 1) -> Nest {
  step = if count > 1 { Step { offset: 2, address: 1 } } else { Step {} }
  Nest.of(Entry { first: Piece { offset, length: 1, sequence: 0, address: offset }, step, count })
}

fn plane(offset: Int, count: Int, rows: Int) -> Nest {
  top = row(offset, count)
  Nest { ..top, starts: Entry { ..top.starts, step: Step { offset: 100 }, count: rows } }
}

// Splices the segments, and checks that the nests stand for exactly their pieces.
fn spliced(segments: [List<Nest>]) -> List<Nest> {
  var splicer = Splicer.new(), nests = List<Nest>()
  for segment in segments { nests.append(splicer.add(segment)) }
  nests.append(splicer.flush())
  expect sorted_pieces(nests) == sorted_pieces(segments.join([]))
  nests
}

fn frames(count: Int, parts: Int) -> List<List<Nest>> {
  List.filled_by(count, frame => {
    List.filled_by(parts, at => row(100_000 * frame + at * at, 1 + at % 4))
  })
}

test "each nest of a frame is one nest in all, however many there are" {
  parts = each(1, 2, 17, 100)
  expect spliced(frames(each(1, 2, 3, 50), parts)).size == parts
}

test "a segment with no writes doesn't end the frames" {
  expect spliced(frames(9, 3).flat_map(frame => [frame, []].list())).size == 3
}

test "a first segment that's out of step doesn't take the first frame with it" {
  all = frames(20, 2)
  expect spliced(all[..1] + all[5..]) == all[0] + spliced(all[5..])
}

test "irregular pieces aren't paired with those of the next segment" {
  var rng = random.new(1)
  segments = List.filled_by(each(2, 3, 4), _ => List.filled_by(5, _ => row(rng.below(9999))))
  expect spliced(segments) == segments.join([])
}

test "frames of grids are cut alike, whichever way one frame was sliced" {
  by_grids = List.filled_by(9, frame => {
    List.filled_by(3, grid => plane(10_000 * frame + 1000 * grid, 5, 4))
  })

  by_planes = by_grids.map(grids => List.filled_by(4, at => {
    top = grids[0].row(at)
    step = Step { offset: 1000, address: 1000 }
    Nest { ..Nest.of(top), starts: Entry { first: top.first, step, count: 3 } }
  }))

  expect spliced(by_planes) == spliced(by_grids) and spliced(by_grids).size == 3 * 4
}
