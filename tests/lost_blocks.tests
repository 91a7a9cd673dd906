// Recovering runs that a bad copy has dropped blocks from.

import manywriters { File, Run, Writer }
import random

import ./helpers/jobs { stepped_writers }
import ./helpers/runs { close_all, save, told, without_blocks }

fn five_steps(is_closed: Bool) -> List<Run> {
  if is_closed { close_all(stepped_writers(5)) } else { stepped_writers(5).map(save) }
}

test "a run that lost a block before a commit is damaged, unless the ceiling is before the loss" {
  [good, whole] = five_steps(each(true, false)) else panic("there are two")
  bad = without_blocks(whole, 1)
  expect File.recover([good, bad]) fails :damaged_index(1)
  expect File.recover([bad, good]) fails :damaged_index(0)
  expect File.recover([good, bad], ceiling: each(1, 4)) fails :damaged_index(1)
  expect told(File.recover([good, bad], ceiling: 0)) == (0, "aa")
}

test "a run that lost only its last block recovers at the commit before" {
  [good, whole] = five_steps(false) else panic("there are two")
  expect told(File.recover([good, without_blocks(whole, 4)])) == (3, "aaaaaaaa")
}

test "a run that lost its first block is damaged, with any ceiling" {
  [good, whole] = five_steps(each(true, false)) else panic("there are two")
  expect File.recover([good, without_blocks(whole, 0)], each(-1, 0, 4)) fails :damaged_index(1)
}

// Four workers commit 200 frames of 2,000 atoms. Each byte is its frame's number.
fn long_job() -> List<Run> {
  List.filled_by(4, worker => {
    var writer = Writer.new(worker, 4)
    for frame in 0..200 {
      for atom in worker..2000 by 4 {
        writer.write(24 * (2000 * frame + atom), [u8(frame); 24], frame)
      }

      writer.commit(frame)
    }

    save(writer)
  })
}

test "a long job that lost a block goes back only if it's asked to, and can then be resumed" {
  var runs = long_job()
  expect runs.all(run => run.block_count() == 600)

  runs[2] = without_blocks(runs[2], each(30, 31))
  expect File.recover(runs) fails :damaged_index(2)

  ten_frames = List.filled_by(480_000, at => u8(at / 48_000))
  recovered = File.recover(runs, ceiling: 9)
  expect recovered.commit == 9 and recovered.file.read(0, 999_999) == ten_frames

  resumed = File.recover(recovered.resume().map(save))
  expect resumed.commit == 9 and resumed.file.read(0, 999_999) == ten_frames
}

test "a copy of the run itself after its last commit isn't taken for a loss" {
  var writer = Writer.new(0, 1)
  writer.write(0, "a", 0)
  writer.commit(0)
  writer.write(1, save(writer).bytes, 1)
  writer.write(100_000, "x".repeat(8192), 1)
  expect told(File.recover([save(writer)])) == (0, "a")
}

// The records from before it was resumed say that they're further on than they are, even here.
test "nor is a saved run that was resumed after a loss" {
  [good, whole] = five_steps(false) else panic("there are two")
  held = File.recover([good, without_blocks(whole, 1, 3)], ceiling: 0).resume().map(save)[1]

  var writer = Writer.new(0, 1)
  writer.write(0, "a", 0)
  writer.commit(0)
  writer.write(1, held.bytes, 1)
  writer.write(100_000, "x".repeat(8192), 1)
  expect told(File.recover([save(writer)])) == (0, "a")
}

test "a loss is noticed even if it leaves a saved run just where the run itself began" {
  var held = Writer.new(0, 1, 8), writer = Writer.new(0, 1, 8)
  held.commit(7)
  writer.write(0, held.run().bytes, 0)
  writer.commit(0)
  run = without_blocks(writer.run(), 0)
  expect run.bytes.starts_with(held.run().bytes)
  expect File.recover([run]) fails :damaged_index(0)
}

// What recovering gives once a run has this many bytes.
data Point { size: Int, commit: Int, file: List<u8> }

// Each step adds some bytes to the file, and perhaps a copy of the run before them. Returns how
// many blocks the run had before its last record.
fn work(edit rng: random.Rng, edit writer: Writer, edit points: List<Point>) -> Int {
  var blocks = 0
  for _ in 0..rng.between(2, 6) {
    var (number, file) = points.last().map(last => (last.commit + 1, last.file)) else (0, [])
    var bytes = rng.bytes(rng.between(1, 300))
    if rng.chance(0.2) and writer.run().bytes.size < 20_000 { bytes = writer.run().bytes + bytes }
    writer.write(file.size, bytes, number)
    file.extend(bytes)
    blocks = writer.run().block_count()
    writer.commit(number)
    points.push(Point { size: writer.run().bytes.size, commit: number, file })
  }

  blocks
}

// A loss can move a record of a saved run to just where it says that it is. As README.md says, that
// passes for a commit or for damage, with any ceiling.
fn has_record_in_place(run: Run, from: Int) -> Bool {
  run.bytes.find_all_bytes("MWFR").any(at => at >= from and run.bytes.le64(at - 12) == u64(at + 4))
}

test "whichever blocks a run loses before a commit, only a ceiling takes it back" (seed: u64) {
  var rng = random.new(seed), points = List<Point>()
  var writer = Writer.new(0, 1, [16, 100, 512][rng.below(3)])
  for _ in 0..4 {
    blocks = work(edit rng, edit writer, edit points)
    whole = if rng.chance(0.5) { writer.close() } else { writer.run() }
    first = rng.below(blocks)
    count = if rng.chance(0.5) { 1 } else { rng.between(1, blocks - first) }
    run = without_blocks(whole, first, count)
    expect File.recover([whole]).commit == points.last()?.commit
    expect File.recover([run]) fails :damaged_index(0)

    points.retain(point => point.size <= first * run.block_size)
    last = points.last() else return
    if has_record_in_place(run, first * run.block_size) { return }

    expect File.recover([run], last.commit + 1) fails :damaged_index(0)

    recovered = File.recover([run], last.commit)
    expect recovered.commit == last.commit and recovered.file.read(0, 1 << 20) == last.file

    writer = recovered.resume().pop() else panic("there's one")
    expect File.recover([save(writer)]).commit == last.commit
  }
}
