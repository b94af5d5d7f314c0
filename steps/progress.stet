// The steps that deal out a round's parts, which are called with `progress_key`.

part of tally

internal fn Tree.next_part(edit self, _key: Int, round: Round) -> Size? {
  @progress.next_part(round)
}

internal fn Tree.finish_part(edit self, _key: Int, round: Round, part: Size, sum: i128) {
  @progress.finish_part(round, part, sum)
}

internal fn Tree.sum_of(self, _key: Int, round: Round) -> i128? { @progress.sum_of(round) }
