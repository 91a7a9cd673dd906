// Why the largest slot is the write that wins.

part of roster

// Whether each scatter's slots lead back to its pieces, and are larger than all those before.
spec fn are_numbered(scatters: [Scattered], sources: [Source], first_slots: [Slot]) -> Bool {
  first_slots.size == scatters.size
    and (every at, each in scatters { each.starts_at(first_slots[at], sources) })
    and every later in 0..scatters.size, at in 0..later {
      Int(first_slots[at]) + scatters[at].scatter.count <= first_slots[later]
    }
}

spec fn Scattered.starts_at(self, slot: Slot, sources: [Source]) -> Bool {
  (first, number) = (@scatter.first, Int(slot) % 0x1_0000)
  source = sources.get(Int(slot) / 0x1_0000 - 1) else return false
  number + @scatter.count <= 0x1_0000
    and (source.worker, source.sequence) == (@worker, first.sequence)
    and source.address + number * first.length == first.address
}

spec fn are_entered(
  gaps: [Int],
  count: Int,
  start: Int,
  first_slot: Int,
  before: [Slot],
  after: [Slot],
) -> Bool {
  if after.size != before.size { return false }

  none_is_missed = every index in 0..count {
    after.get(start + slot_of(gaps, index)) is none
      or after[start + slot_of(gaps, index)] >= first_slot + index
  }

  none_is_missed and every at, slot in after {
    slot == before[at]
      or slot > before[at]
        and 0 <= slot - first_slot < count
        and at == start + slot_of(gaps, slot - first_slot)
  }
}

// Of two pieces that fall in one slot, the larger number has the better rank.
pub proof fn larger_slot_wins(scatters: [Scattered], a: Int, a_piece: Int, b: Int, b_piece: Int) {
  require 0 <= a < scatters.size, 0 <= a_piece < scatters[a].scatter.count
  require 0 <= b < scatters.size, 0 <= b_piece < scatters[b].scatter.count
  require every at in 1..scatters.size { scatters[at].follows(scatters[at - 1]) }
  claim if number_pieces(scatters) returns some((_, slots)) {
    (Int(slots[a]) + a_piece > Int(slots[b]) + b_piece)
      == (scatters[a].rank_of(a_piece) > scatters[b].rank_of(b_piece))
  }

  if a != b { ranks_rise(scatters, min(a, b), max(a, b)) }
}

proof fn ranks_rise(scatters: [Scattered], at: Int, later: Int) {
  require 0 <= at < later < scatters.size
  require every each in 1..scatters.size { scatters[each].follows(scatters[each - 1]) }
  claim scatters[later].follows(scatters[at])

  if at + 1 < later { ranks_rise(scatters, at, later - 1) }
}

spec fn Scattered.rank_of(self, piece: Int) -> (Int, Int, Int) {
  (@scatter.first.sequence, @worker, @scatter.first.address + piece * @scatter.first.length)
}

spec fn Scattered.follows(self, earlier: Scattered) -> Bool {
  @rank_of(0) > earlier.rank_of(earlier.scatter.count - 1)
}
