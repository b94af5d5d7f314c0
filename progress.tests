fn round_of(revision: Size, job: Job) -> Round { Round { revision, job, part_count: 3 } }

fn Progress.deal(edit self, round: Round, count: Size) -> List<Size?> {
  List.filled_by(count, _ => @next_part(round))
}

test "each part is dealt once, and then the unfinished ones in turn" {
  round = round_of(1, :lowering)
  var progress = Progress {}
  expect progress.deal(round, 3) == [0, 1, 2]

  progress.finish_part(round, 1, 10)
  expect progress.deal(round, 3) == [0, 2, 0]

  for part in [0, 0, 1] { progress.finish_part(round, part, 200) }
  expect progress.deal(round, 2) == [2, 2]

  progress.finish_part(round, 2, 3_000)
  expect progress.next_part(round) is none and progress.sum_of(round) == 3_210
}

test "a thread that's still in an earlier round gets no part, and finishes none" {
  earlier = each(round_of(1, :raising), round_of(2, :lowering))
  round = round_of(2, :raising)
  var progress = Progress {}
  expect progress.deal(earlier, 1) == [0] and progress.deal(round, 3) == [0, 1, 2]

  progress.finish_part(earlier, 0, 10)
  expect progress.next_part(earlier) is none and progress.next_part(round) == 0
  expect progress.sum_of(earlier) is none and progress.sum_of(round) == 0
}

test "a list's parts have each item once, and begin at its end" (size: u16) {
  split = Split.new(size)
  var left: Size = size
  for part in 0..split.count() {
    (start, end) = split.bounds(part)
    expect start < end and end == left
    left = start
  }

  expect left == 0
}
