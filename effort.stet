// Limits the time that opening puts into keeping the merged index small.
//
// A search for a repetition may cost more than it saves, and each may hold many others. So they're
// all paid for out of one allowance. It counts steps and not time, so that a file always opens with
// the same extents.

import ./format { Index }

// A step is a look at one stride. This many take as long as opening about three irregular pieces.
const steps_for_each = 36

// These take about half a second.
const min_steps = 48_000_000

// What a piece earns if it's resolved with no search.
const steps_earned = 4

pub type Effort { steps_left: i128 }

pub data Spent {}

pub fn Effort.new(indexes: [Index]) -> Effort {
  pieces = indexes.sum(index => index.nests.sum(nest => i128(nest.piece_count())))
  Effort.of_steps(max(steps_for_each * pieces, min_steps))
}

pub fn Effort.of_steps(steps_left: i128) -> Effort { Effort { steps_left } }

pub fn Effort.earned_by(pieces: Int) -> Effort { Effort.of_steps(steps_earned * i128(pieces)) }

pub inline fn Effort.spend(edit self, steps: Int) fails Spent {
  @steps_left -= i128(steps)
  if @steps_left < 0 { fail Spent {} }
}
