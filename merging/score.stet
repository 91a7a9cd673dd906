// Keeps score of whether searching for repetitions pays. A search visits every active stride, so it
// has to save about as much work as that.

import ../entries/entry { min_stride_count }
import ./repetition { Repetition }
import ./sweep { Sweep }

// The fewest pieces that pay for a search, however few strides are active.
const min_worthwhile = 64

// How many searches in a row may fail to pay. A small frame takes one or two for each part, or
// several if the parts overlap, and two such frames are searched as one.
const max_misses = 128

pub type Score { misses: Int = 0 }

pub fn Score.new() -> Score { Score {} }

// How many pieces pay for a search from a sweep's position.
pub fn worthwhile_pieces(sweep: Sweep) -> Int { 2 * sweep.active.size + min_worthwhile }

// Counts a search from the sweep's position, and what it found.
pub fn Score.add(edit self, sweep: Sweep, outcome: Repetition?) {
  @misses += 1
  found = outcome else return

  // A long piece has a span in every period, but only takes more where another interrupts it.
  saved = min(found.span_count(), 2 * sweep.pieces_until(found.end))
  if saved >= worthwhile_pieces(sweep) {
    @misses = 0
  } else if found.periods() >= min_stride_count and saved >= sweep.active.size {
    // The rows of a thin block are few, but a regular file may have nothing else. They pay for this
    // search and one more, such as for a short piece after them.
    @misses = max(@misses - 2, 0)
  }
}

pub fn Score.is_paying(self) -> Bool { @misses <= max_misses }
