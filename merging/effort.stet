// Limits the time that opening puts into keeping the merged index small.
//
// A search for a repetition may cost more than it saves, and each may hold many others. So they're
// all paid for out of one allowance, at the prices here. It counts steps and not time, so that a
// file always opens with the same extents.

import ../storage/format { Index }

// A step is a look at one stride. This many take as long as opening about three irregular pieces.
const steps_for_each = 36

// These take about half a second.
const min_steps = 48_000_000

// What a piece earns if it's resolved with no search.
const steps_earned = 4

// What a search costs, and what cutting out a period does, for each stride. With few strides,
// either costs as much as a few more would.
const search_steps = 4
const cutting_steps = 10
const overhead = 4

// What resolving a piece costs, besides a step for each level of the heaps that it goes through.
const piece_steps = 2

pub type Effort { steps_left: i128 }

pub data Spent {}

pub fn Effort.new(indexes: [Index]) -> Effort {
  pieces = indexes.sum(index => index.nests.sum(nest => i128(nest.piece_count())))
  Effort.of_steps(max(steps_for_each * pieces, min_steps))
}

pub fn Effort.of_steps(steps_left: i128) -> Effort { Effort { steps_left } }

pub fn Effort.earned_by(pieces: Int) -> Effort { Effort.of_steps(steps_earned * i128(pieces)) }

// For listing the periods that the active strides might repeat with.
pub inline fn Effort.pay_for_search(edit self, active: Size) fails Spent {
  @spend(search_steps * (active + overhead))
}

// For asking how far one stride repeats with one period.
pub inline fn Effort.pay_for_look(edit self) fails Spent { @spend(1) }

// For cutting strides down to a period.
pub inline fn Effort.pay_for_cutting(edit self, strides: Size) fails Spent {
  @spend(cutting_steps * (strides + overhead))
}

// For resolving pieces one by one, among some active strides.
pub inline fn Effort.pay_for_pieces(edit self, pieces: Int, active: Size) fails Spent {
  @spend(pieces * (piece_steps + u64(active).bit_width()))
}

inline fn Effort.spend(edit self, steps: Int) fails Spent {
  @steps_left -= i128(steps)
  if @steps_left < 0 { fail Spent {} }
}
