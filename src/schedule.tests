fn rounds_of(contests: [List<Student>]) -> List<List<Int>> {
  rounds(contests.map(entrants => entrants[..]), 8)
}

test rounds_of {
  []                                => []
  [[0, 1], [2, 3], [1, 2], [], [4]] => [[0, 1, 3, 4], [2]]
  [[0], [0, 1], [1], [2], [2]]      => [[0, 3], [1, 4], [2]]
}

test "each contest runs once, as soon as its inputs are ready" (drawn: List<List<u8>>) {
  contests = drawn.map(entrants => entrants.first_items(3).map(n => Student(n % 8)))
  var waiting = List.filled_by(contests.size, i => i)
  for round in rounds_of(contests) {
    expect round == waiting.filter(later => {
      not waiting.any(i => i < later and contests[i].any(student => contests[later].has(student)))
    })

    waiting.retain(i => not round.has(i))
  }

  expect waiting.is_empty()
}

test regroup {
  []              => []
  [7, 2, 7, 9, 2] => [[1, 4], [0, 2], [3]]
}
