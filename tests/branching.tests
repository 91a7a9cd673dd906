// Resuming copies of a file under new names.

import manywriters { File, Run, Writer }

import ./helpers/jobs { base_runs, go_on }
import ./helpers/runs { close_all, cut, flipped, save, text_of, told }
import ./helpers/old_runs { committed_runs }

fn branch(name: Str, text: Str) -> List<Run> { go_on(File.recover(base_runs()).resume(name), text) }

fn expect_opens(runs: List<Run>, name: Str, text: Str) {
  file = File.open(runs)
  expect file.name == name and text_of(file) == text
}

fn expect_recovers(runs: List<Run>, name: Str, commit: Int, text: Str, ceiling: Int = 99) {
  recovered = File.recover(runs, ceiling)
  expect recovered.file.name == name and told(recovered) == (commit, text)
}

test "resumed runs have their new name at once, with any ceiling" {
  runs = File.recover(base_runs()).resume("hot").map(save)
  expect File.open(runs) fails :unfinished_run(0)

  ordered = each(runs, runs.reversed())
  expect_recovers(ordered, "hot", 20, "aabbccdd")
  expect_recovers(ordered, "hot", 10, "aabb", ceiling: 19)
}

test "each branch has its own name and writes, and the commits from before it" {
  (name, text) = each(("hot", "eeff"), ("cold", "gghh"))
  runs = branch(name, text)
  expect_opens(runs, name, "aabbccdd{text}")
  expect_recovers(runs, name, 30, "aabbccdd{text}")
  expect_recovers(runs, name, 20, "aabbccdd", ceiling: 29)
  expect_recovers(runs, name, 10, "aabb", ceiling: 19)
}

test "runs of two branches neither open nor recover together" {
  mixed: List<Run> = [branch("hot", "eeff")[0], branch(each("cold", "md", ""), "gghh")[1]]
  runs = each(mixed, mixed.reversed())
  expect File.open(runs) fails :different_name(1)
  expect File.recover(runs, each(20, 30)) fails :different_name(1)
}

test "a later resume keeps the name, unless it's given another, which may be an old one" {
  kept = close_all(File.recover(branch("hot", "eeff")).resume())
  expect_opens(kept, "hot", "aabbccddeeff")

  var writers = File.recover(kept, ceiling: 10).resume("md")
  writers[0].write(4, "k", 2)
  runs = close_all(writers)
  expect_opens(runs, "md", "aabbk")
  expect_recovers(runs, "md", 10, "aabb")
}

test "the name is kept even by a resume from a commit that had another" {
  runs = close_all(File.recover(branch("hot", "eeff"), ceiling: 10).resume())
  expect_opens(runs, "hot", "aabb")
}

fn renamed(take runs: List<Run>, name: Str) -> List<Run> {
  closed = close_all(File.recover(runs).resume(name))
  expect_opens(closed, name, "aabbccdd")
  expect_recovers(closed, name, 20, "aabbccdd")
  closed
}

test "a new name may be empty, or longer than a block" {
  block_size = each(1, 16, 4096)
  runs = renamed(renamed(base_runs(block_size), ""), "x".repeat(5000))
  expect runs.all(run => run.block_size == block_size)
}

test "any new name is told back" (name: Text) { _ = renamed(base_runs(16), name) }

test "resuming under the file's own name is just like resuming with none" {
  base = base_runs(each(1, 16, 4096))
  (runs, name) = each((base, "md"), (renamed(base, "hot"), "hot"))
  unnamed = close_all(File.recover(runs).resume())
  expect renamed(runs, name).map(run => run.bytes) == unnamed.map(run => run.bytes)
}

fn unrelated_run(name: Str) -> Run {
  var writer = Writer.new(1, 2, name: name)
  for number in [10, 20, 30] { writer.commit(number) }
  writer.close()
}

test "a branch's run doesn't go with an unrelated file's, even one that has the branch's name" {
  hot = branch("hot", "eeff")[0]
  expect File.open([hot, unrelated_run("other")]) fails :different_name(1)
  expect File.open([hot, unrelated_run("hot")]) fails :different_attempt(1)
  expect File.recover([hot, unrelated_run(each("other", "hot"))]) fails :different_name(1)
}

test "runs that version 7 saved can be resumed under a new name" {
  writers = File.recover(committed_runs("base")).resume("cold")
  expect_opens(go_on(writers, "gghh"), "cold", "aabbccddgghh")

  runs = close_all(File.recover(committed_runs("resumed")).resume("hot"))
  expect_opens(runs, "hot", "aabbccddeeff")
  expect_recovers(runs, "hot", 10, "aabb", ceiling: 10)
}

// Returns how many blocks each run needs for the first record of its resume.
fn blocks_for_resume(before: [Run], after: [Run]) -> List<Int> {
  List.filled_by(2, at => (before[at].block_count() + after[at].block_count()) / 2)
}

test "a crash in a resume loses no commit, and the new name counts once either run has it" {
  base = base_runs(each(16, 4096))
  name = each("hot", "")
  resumed = File.recover(base).resume(name).map(save)
  needed = blocks_for_resume(base, resumed)
  for first in base[0].block_count()..=resumed[0].block_count() {
    for second in base[1].block_count()..=resumed[1].block_count() {
      runs: List<Run> = [cut(resumed[0], first), cut(resumed[1], second)]
      expected = if first >= needed[0] or second >= needed[1] { name } else { "md" }
      expect_recovers(runs, expected, 20, "aabbccdd")
      expect_recovers(runs.reversed(), expected, 10, "aabb", ceiling: 10)
      expect_opens(go_on(File.recover(runs).resume(), "eeff"), expected, "aabbccddeeff")
    }
  }
}

test "nor do two crashes, which leave each run with a different one of two new names" {
  once: List<Run> = [save(File.recover(base_runs()).resume("hot")[0]), base_runs()[1]]
  twice: List<Run> = [once[0], save(File.recover(once).resume("cold")[1])]
  expect_recovers(each(twice, twice.reversed()), "cold", 20, "aabbccdd")
}

test "a flipped bit in what resuming wrote never gives another name" {
  var writer = Writer.new(0, 1, 1, "md")
  writer.commit(1)
  before = save(writer)
  run = save(File.recover([before]).resume("hot")[0])
  for at in before.bytes.size..run.bytes.size {
    recovered = File.recover([flipped(run, at, at % 8)]) catch error {
      expect error == :damaged_index(0)
      continue
    }

    expect recovered.file.name == "hot"
  }
}

// Three workers of "md" each write a byte, and commit 0.
fn three_runs() -> List<Run> {
  List.filled_by(3, worker => {
    var writer = Writer.new(worker, 3, name: "md")
    writer.write(worker, "a", 0)
    writer.commit(0)
    save(writer)
  })
}

fn resumed(take runs: List<Run>, name: Str) -> List<Run> {
  File.recover(runs).resume(name).map(save)
}

test "a stranger between two runs of one branch doesn't get those two blamed" {
  (hot, cold) = (resumed(three_runs(), "hot"), resumed(three_runs(), "cold"))
  latest = resumed(hot, "hot")
  expect_recovers([latest[0], hot[1], hot[2]], "hot", 0, "aaa")

  _ = File.recover([latest[0], cold[1], hot[2]]) catch error {
    expect error == :different_name(2) and not "{error}".contains("runs 0 and 2")
    return
  }

  panic("two branches were recovered together")
}
