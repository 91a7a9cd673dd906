// Puts a worker's stacks back together, where their slices wouldn't line up with the others'.
//
// An index holds a stack as slices, and each worker cuts its own along the shortest side. If they
// all cut the same way, the slices repeat together, and are quicker to read than a third level. But
// a slice doesn't repeat in the direction that it was cut. So if anyone's strides go that way, the
// stack has to be whole, or it would break their repetition at every step.

import ../entries/entry { Piece, min_stride_count }
import ../entries/nest { Nest, in_nests }
import ../entries/stack { Stack }
import ../storage/format { Index }
import ./stride { Stride }

// Returns every distance at which a nest repeats.
pub fn steps_of(indexes: [Index]) -> Set<Int> {
  var steps = Set<Int>()
  for index in indexes {
    for nest in index.nests {
      if nest.count > 1 { steps.add(nest.step.offset.abs()) }
      if nest.starts.count > 1 { steps.add(nest.starts.step.offset.abs()) }
    }
  }

  steps
}

// Adds strides for those of a worker's nests that aren't single pieces. `steps` are the whole
// file's.
pub fn add_strides(edit strides: List<Stride>, worker: Size, nests: [Nest], steps: Set<Int>) {
  var done = 0
  while done < nests.size {
    decreases nests.size - done

    if first_stack(nests[done..], steps) is some(stack) {
      stride.add_stack(edit strides, worker, stack)
      done += stack.starts.count
    } else {
      if not nests[done].is_single() { stride.add_strides(edit strides, worker, nests[done]) }
      done += 1
    }
  }
}

// Returns the stack that the first nests are slices of, if it has one of the steps between them.
fn first_stack(nests: [Nest], steps: Set<Int>) -> Stack? {
  claim if result is some(found) {
    found.starts.count <= nests.size and every piece: Piece {
      found.tally(piece) == in_nests(nests[..found.starts.count], piece)
    }
  }

  if nests[0].starts.count == 1 { return none }

  var stack = Stack.of(nests[0])
  for at, nest in nests[1..] {
    invariant stack.starts.count == at + 1

    if not stack.extend(nest) or not steps.has(stack.starts.step.offset.abs()) { break }
  }

  if stack.starts.count >= min_stride_count { stack } else { none }
}
