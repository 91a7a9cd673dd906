// Files of real size whose workers commit after every frame, and every byte is read back. Frame t
// has sequence number t, and its commit has that number too.

import manywriters { File, Run, Writer }
import parallel
import random

import ../tests/helpers/runs { close_all }
import ../tests/helpers/words

const header_size = 40
const atom_size = 24
const atoms = 51_200
const workers = 512
const frame_size = header_size + atoms * atom_size

// A second attempt flips the bits of its words.
fn write_frame(edit writer: Writer, worker: Int, frame: Int, count: Int, is_flipped: Bool = false) {
  var header = [u8(0); header_size], bytes = [u8(0); atom_size]
  start = frame * frame_size
  if worker == 0 {
    words.write(edit writer, start, edit header, frame, is_flipped)
  }

  for atom in worker..count by workers {
    words.write(edit writer, start + header_size + atom * atom_size, edit bytes, frame, is_flipped)
  }
}

fn commit_frames(edit writer: Writer, worker: Int, from: Int, to: Int, is_flipped: Bool = false) {
  for frame in from..to {
    write_frame(edit writer, worker, frame, atoms, is_flipped)
    writer.commit(frame)
  }
}

// The `dying` worker stops halfway through frame 700.
fn write_trajectory(frames: Int, dying: Int? = none) -> List<Run> {
  parallel.filled_by(workers, worker => {
    var writer = Writer.new(worker, workers, 512, "md")
    commit_frames(edit writer, worker, 0, if worker == dying { 700 } else { frames })
    if worker != dying { return writer.close() }

    write_frame(edit writer, worker, 700, atoms / 2)
    writer.run()
  })
}

fn check_words(file: File, flipped_from: Int) {
  _ = words.check(file, file.size(), flipped: [(flipped_from, file.size())])
}

// `limit` is for both the entries and the extents.
fn check_sizes(file: File, size: Int, limit: Int) {
  index = file.index_size
  Console.print("{file.size()} bytes: {index}")
  if file.size() != size { panic("the file has {file.size()} bytes") }
  if max(index.entries, index.extents) > limit { panic("the index has grown to {index}") }
}

fn recover_at(take runs: List<Run>, commit: Int) -> manywriters.Recovered {
  start = Clock.monotonic()
  recovered = File.recover(runs)
  Console.print("recovered commit {recovered.commit} in {(Clock.monotonic() - start).ms()} ms")
  if recovered.commit != commit { panic("that should have been commit {commit}") }
  recovered
}

fn closed_and_recovered(take runs: List<Run>, commit: Int, check: fn(File)) {
  check(File.open(runs))
  check(recover_at(runs, commit).file)
}

fn check_trajectory(frames: Int) {
  runs = write_trajectory(frames)
  if runs.any(run => run.block_count() > 7 * frames) { panic("a run has too many blocks") }

  closed_and_recovered(runs, frames - 1, file => {
    check_sizes(file, frames * frame_size, 3078)
    check_words(file, file.size())
  })
}

fn check_crash() {
  recovered = recover_at(write_trajectory(800, dying: 7), 699)
  check_sizes(recovered.file, 860_188_000, 3078)
  check_words(recovered.file, 860_188_000)

  closed_and_recovered(rewrite_from(recovered.resume(), 700), 799, file => {
    check_sizes(file, 983_072_000, 6156)
    check_words(file, 860_188_000)
  })
}

fn rewrite_from(take writers: List<Writer>, frame: Int) -> List<Run> {
  for worker, edit writer in writers {
    commit_frames(edit writer, worker, frame, 800, is_flipped: true)
  }

  close_all(writers)
}

fn branch(name: Str?) -> List<Run> {
  rewrite_from(File.recover(write_trajectory(800), ceiling: 399).resume(name), 400)
}

fn check_branch() {
  unnamed = File.open(branch(none)).index_size
  closed_and_recovered(branch("md at 350 K"), 799, file => {
    if file.name != "md at 350 K" { panic("the branch is named {file.name}") }
    if (file.index_size.entries, file.index_size.extents) != (unnamed.entries, unnamed.extents) {
      panic("with no name, the index was {unnamed}")
    }

    check_sizes(file, 983_072_000, 6156)
    check_words(file, 400 * frame_size)
  })
}

const side = 33
const cuts = [0, 16, side]
const grid_frame_size = 4 + 3 * side * side * side

fn cell_at(offset: Int) -> u8 { u8(offset % 251) }

fn write_cells(edit writer: Writer, offset: Int, size: Int, frame: Int) {
  writer.write(offset, List.filled_by(size, at => cell_at(offset + at)), frame)
}

fn write_grids(worker: Int) -> Run {
  (x, y, z) = (worker % 2, worker / 2 % 2, worker / 4)
  var writer = Writer.new(worker, 8, name: "md")
  for frame in 0..400 {
    start = frame * grid_frame_size
    if worker == 0 { write_cells(edit writer, start, 4, frame) }
    for grid in 0..3 {
      for plane in cuts[z]..cuts[z + 1] {
        for row in cuts[y]..cuts[y + 1] {
          offset = start + 4 + ((grid * side + plane) * side + row) * side + cuts[x]
          write_cells(edit writer, offset, cuts[x + 1] - cuts[x], frame)
        }
      }
    }

    writer.commit(frame)
  }

  writer.close()
}

fn check_grids() {
  closed_and_recovered(parallel.filled_by(8, write_grids), 399, file => {
    check_sizes(file, 43_126_000, 792)
    for offset, cell in file.read(0, file.size()) {
      if cell != cell_at(offset) { panic("the cell at {offset} is wrong") }
    }
  })
}

fn check_irregular() {
  var writer = Writer.new(0, 1, name: "md"), rng = random.new(8)
  var offsets = List<Int>(), blocks = List<Int>()
  for commit in 0..2000 {
    for _ in 0..100 {
      offset = rng.below(1_000_000_000)
      write_cells(edit writer, offset, atom_size, rng.below(1_000_000_000))
      offsets.push(offset)
    }

    writer.commit(commit)
    blocks.push(writer.run().block_count())
  }

  Console.print("{blocks[999]} blocks after 1,000 commits, and {blocks[1999]} after 2,000")
  if 10 * blocks[1999] > 22 * blocks[999] { panic("commits take more and more blocks") }

  closed_and_recovered([writer.close()], 1999, file => {
    for offset in offsets {
      expected = List.filled_by(atom_size, at => cell_at(offset + at))
      if file.read(offset, atom_size) != expected { panic("the piece at {offset} is wrong") }
    }
  })
}

fn main() {
  for frames in [100, 400, 800] { check_trajectory(frames) }
  check_crash()
  check_branch()
  check_grids()
  check_irregular()
}
