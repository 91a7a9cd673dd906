// Joins the indexes of a worker's segments into one. A segment is what it wrote between commits.
//
// If it commits after every frame, each segment has the same nests as the last, moved along. Each
// of those is then a lane, with a layer for every segment. A Nester has to guess where frames end,
// but the commits tell that here, so a frame may have any number of nests.

import ../entries/entry { Piece }
import ../entries/nest { Nest, in_nests }
import ../entries/pile { Pile }
import ../entries/stack { Stack, in_stacks }
import ../writing/nester

// The lanes all have the same number of layers.
pub type Splicer { lanes: List<Stack> = [] }

// How many times it holds a piece.
pub spec fn Splicer.tally(self, piece: Piece) -> Int { in_stacks(@lanes, piece) }

pub fn Splicer.new() -> Splicer {
  claim every piece: Piece { result.tally(piece) == 0 }

  Splicer {}
}

// Takes the nests of the worker's next segment, and returns any that can't grow further.
pub fn Splicer.add(edit self, segment: [Nest]) -> List<Nest> {
  claim every piece: Piece {
    @tally(piece) + in_nests(result, piece) == (old self).tally(piece) + in_nests(segment, piece)
  }

  if segment.is_empty() or @extend(segment) { return [] }

  // Any two segments of one shape are in step, so the frames may begin with the second.
  earlier = if @is_pair() { @take_first_of_pair() } else { List<Nest>() }
  if not earlier.is_empty() and @extend(segment) { return earlier }

  ended = earlier + @flush()
  @lanes = segment.map(nest => Stack.of(nest))
  ended
}

// Returns all that it holds, and is then empty.
pub fn Splicer.flush(edit self) -> List<Nest> {
  claim every piece: Piece {
    in_nests(result, piece) == (old self).tally(piece) and @tally(piece) == 0
  }

  // Two segments are only frames if all their nests move together.
  is_chance = @is_pair() and @lanes.any(lane => lane.starts.step != @lanes[0].starts.step)
  var nests = if is_chance { @take_first_of_pair() } else { List<Nest>() }
  cut(@lanes, edit nests)
  @lanes.clear()
  nests
}

// Adds a layer to every lane or to none, and says which.
fn Splicer.extend(edit self, segment: [Nest]) -> Bool {
  claim every piece: Piece {
    @tally(piece) == (old self).tally(piece) + if result { in_nests(segment, piece) } else { 0 }
  }

  if segment.size != @lanes.size { return false }

  var lanes = copy @lanes
  for at, nest in segment {
    if not lanes[at].extend(nest) { return false }
  }

  @lanes = lanes
  true
}

fn Splicer.is_pair(self) -> Bool { @lanes.all(lane => lane.starts.count == 2) }

fn Splicer.take_first_of_pair(edit self) -> List<Nest> {
  proved require @is_pair()
  claim every piece: Piece {
    @tally(piece) + in_nests(result, piece) == (old self).tally(piece)
  }

  var first = List<Nest>(), second = List<Stack>()
  for at, lane in @lanes {
    invariant every piece: Piece {
      in_nests(first, piece) + in_stacks(second, piece) == in_stacks(@lanes[..at], piece)
    }

    (lower, upper) = layers_of_pair(lane)
    first.push(lower)
    second.push(Stack.of(upper))
  }

  @lanes = second
  first
}

fn layers_of_pair(lane: Stack) -> (Nest, Nest) {
  proved require lane.starts.count == 2
  claim every piece: Piece {
    result.0.tally(piece) + result.1.tally(piece) == lane.tally(piece)
  }

  (lane.layer(0), lane.layer(1))
}

// Adds the lanes' pieces to `out` as nests.
fn cut(lanes: [Stack], edit out: List<Nest>) {
  claim every piece: Piece {
    in_nests(out, piece) == in_nests(old out, piece) + in_stacks(lanes, piece)
  }

  var done = 0
  while done < lanes.size {
    decreases lanes.size - done

    whole = Pile.of_first(lanes[done..])
    end = done + whole.sides[3].count
    if is_best_cut_whole(whole) {
      whole.cut(edit out)
    } else {
      for at in done..end {
        invariant every piece: Piece {
          in_nests(out, piece) == in_nests(old out, piece) + in_stacks(lanes[..at], piece)
        }

        lanes[at].cut(edit out)
      }
    }

    done = end
  }
}

// A segment's index holds three sides as slices, which each worker cut in its own way. With the
// segments there are four, and all the workers have to cut those alike. But a few small slices,
// such as an atom's fields, take only an entry for each piece, however many segments there are.
fn is_best_cut_whole(whole: Pile) -> Bool {
  [row, rows, _, slices] = whole.sides
  is_large = slices.count * min(row.count, rows.count) > nester.max_lanes
  whole.is_frames_of_grids() or whole.used_sides() == pile.max_sides and is_large
}
