// The files that each version saved in tests/saved/. These writes can't change, since the runs
// can't.

import manywriters { Run }

import ./model { Write }

// Each was written by that version's own code, and is named for its version, its kind and its
// worker. Version 2 added trajectories, 3 scatters, 4 uneven grids, 5 frames of grids, 6 names
// and 7 commits. A version has no runs here if it saved the same bytes as the one before.
pub const saved = embed "../saved/"

pub fn saved_run(name: Str, block_size: Int = 16) -> Run {
  (_, bytes) = saved.first_where(each => each.0 == name) else panic("it was saved")
  Run.from_bytes(copy bytes, block_size) else panic("whole")
}

// The base runs of jobs.tests, before a resume ("base") and after it ("resumed").
pub fn committed_runs(kind: Str) -> List<Run> {
  List.filled_by(workers, worker => saved_run("v7-{kind}-{worker}.run"))
}

const workers = 2

pub fn writes_of(kind: Str) -> List<Write> {
  var writes = List<Write>()
  match kind {
    "strides" => add_strides(edit writes)
    "trajectory" => add_trajectory(edit writes)
    "scatter" => add_scatters(edit writes)
    "grids" => for grid in 0..18 { add_grid(edit writes, 90 * grid, grid) }
    "frames" => add_frames(edit writes)
    else => panic("no version saved such a file")
  }

  // The correction ties with some of the pieces under it.
  add(edit writes, 0, 125, 9, 1)
  writes
}

fn add(edit writes: List<Write>, worker: Size, offset: Size, length: Size, sequence: Int) {
  bytes = List.filled_by(length, at => u8(1 + (7 * writes.size + at) % 251))
  writes.push(Write { worker, offset, bytes, sequence })
}

// One goes backward and overlaps itself, and three others are written in turn.
fn add_strides(edit writes: List<Write>) {
  for at in 0..60 {
    add(edit writes, 0, 200 - 2 * at, 3, at % 20)
    add(edit writes, 1, at % 3 * 100 + at / 3 * 4, 2, 1)
  }
}

fn add_trajectory(edit writes: List<Write>) {
  for frame in 0..12 {
    add(edit writes, 0, 90 * frame, 3, frame)
    for atom in 0..24 {
      add(edit writes, atom % 2, 90 * frame + 3 + 2 * atom, 2, frame)
    }

    for atom in 0..24 { add(edit writes, atom % 2, 90 * frame + 60 + atom, 1, frame) }
  }
}

// Each worker has more pieces than one entry holds.
fn add_scatters(edit writes: List<Write>) {
  for atom in 0..1700 {
    owner = atom * atom * atom % 1709 % 3
    if owner < workers { add(edit writes, owner, 2 * atom, 2, 1) }
  }
}

fn add_grid(edit writes: List<Write>, start: Size, sequence: Int) {
  for row in 0..4 * 7 {
    add(edit writes, Int(row % 7 >= 3), start + 3 * row, 2, sequence)
  }
}

fn add_frames(edit writes: List<Write>) {
  for frame in 0..6 {
    add(edit writes, 0, 280 * frame, 4, frame + 1)
    for grid in 0..3 {
      add_grid(edit writes, 280 * frame + 4 + 90 * grid, frame + 1)
    }
  }
}

// Worker 0 writes frames with a header, which version 1 stored as two entries each. Worker 1
// writes them backward, as a stride of strides, and then makes a correction.
pub fn mirrored_writes() -> List<Write> {
  var writes = List<Write>()
  for frame in 0..5 {
    writes.push(Write { worker: 0, offset: 42 * frame, bytes: [1, u8(frame)], sequence: frame })
    for atom in 0..20 {
      bytes: List<u8> = [u8(20 * frame + atom)]
      writes.push(Write { worker: 0, offset: 42 * frame + 2 + 2 * atom, bytes, sequence: frame })
      writes.push(Write { worker: 1, offset: 209 - 42 * frame - 2 * atom, bytes, sequence: 2 })
    }
  }

  writes + [Write { worker: 1, offset: 123, bytes: List.filled(8, u8(0xff)), sequence: 2 }]
}
