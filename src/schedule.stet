// Works out which contests can be rated side by side.
import ./names { Student }

// Each of that many contests is in the rounds exactly once, and they have nothing else.
pub spec fn has_each_once(rounds: [List<Int>], count: Int) -> Bool {
  (every index in 0..count {
    any round in rounds { round.has(index) }
  })
    and every r in 0..rounds.size {
      every k in 0..rounds[r].size {
        0 <= rounds[r][k] < count and every s in 0..rounds.size {
          every l in 0..rounds[s].size {
            if rounds[r][k] == rounds[s][l] { r == s and k == l }
          }
        }
      }
    }
}

// Two contests that share a student run in date order, and never side by side.
pub spec fn is_safe(rounds: [List<Int>], contests: [[Student]]) -> Bool {
  every r in 0..rounds.size {
    every s in 0..rounds.size {
      every earlier in rounds[r] {
        every later in rounds[s] {
          if 0 <= earlier < later < contests.size and overlap(contests[earlier], contests[later]) {
            r < s
          }
        }
      }
    }
  }
}

// Takes each contest's entrants, in date order, and groups the contests' indexes into rounds. A
// round has all the contests whose inputs are ready once the rounds before it have run.
pub fn rounds(contests: [[Student]], student_count: Size) -> List<List<Int>> {
  claim has_each_once(result, contests.size)
  claim is_safe(result, contests)

  numbers = round_numbers(contests, student_count)
  var by_round = List<List<Int>>()
  for index, round in numbers {
    invariant every r in 0..by_round.size {
      every i in by_round[r] { 0 <= i < index and numbers[i] == r }
    }

    by_round.grow_to(Int(round) + 1, [])
    by_round[round].push(index)
  }

  by_round
}

// Links each contest to its entrants' previous ones: it goes in the round after the last of those.
pub fn round_numbers(contests: [[Student]], student_count: Size) -> List<u32> {
  claim result.size == contests.size and keeps_order(contests, result.map(n => Int(n)))

  // The round after that of each student's previous contest.
  var free_from = List<u32>.filled(student_count, 0), numbers = List<u32>()
  for index, entrants in contests {
    invariant every i in 0..index {
      every student in contests[i] { student < free_from.size and numbers[i] < free_from[student] }
    }

    numbers.push(book(entrants, edit free_from))
  }

  numbers
}

// Returns the first round in which all the entrants are free, and keeps them busy until the next.
fn book(entrants: [Student], edit free_from: [u32]) -> u32 {
  claim every student in entrants {
    student < free_from.size and (old free_from)[student] <= result < free_from[student]
  }

  claim every s in 0..free_from.size { (old free_from)[s] <= free_from[s] }

  var round: u32 = 0
  for student in entrants { round = max(round, free_from[student]) }
  for student in entrants { free_from[student] = round + 1 }
  round
}

// Takes the round numbers of some of the contests, in date order, and groups those contests'
// indexes into rounds again. It doesn't need to read their entrants.
pub fn regroup(numbers: [Size]) -> List<List<Int>> {
  claim has_each_once(result, numbers.size)
  claim every r in 0..result.size {
    every s in 0..result.size {
      every i in result[r] {
        every j in result[s] { (numbers[i] < numbers[j]) == (r < s) }
      }
    }
  }

  var order = List.filled_by(numbers.size, index => index), by_round = List<List<Int>>()
  order.sort_by_int(index => numbers[index])
  prove order.all_distinct(i => i)
  prove every i in order { 0 <= i < numbers.size }
  prove every i in 0..numbers.size { order.has(i) }
  spec var starts: List<Int> = []
  for at, index in order {
    invariant starts.size == by_round.size and (at == 0) == by_round.is_empty()
    invariant every r in 0..by_round.size {
      by_round[r].size > 0
        and 0 <= starts[r]
        and starts[r] + by_round[r].size <= at
        and every k in 0..by_round[r].size {
          by_round[r][k] == order[starts[r] + k]
            and numbers[by_round[r][k]] == numbers[order[starts[r]]]
        }
    }

    invariant at == 0 or starts[starts.size - 1] + by_round[starts.size - 1].size == at
    invariant every s in 0..starts.size {
      every r in 0..s { numbers[order[starts[r]]] < numbers[order[starts[s]]] }
    }

    invariant every k in 0..at {
      any round in by_round { round.has(order[k]) }
    }

    if at == 0 or numbers[order[at - 1]] != numbers[index] {
      by_round.push([])
      spec starts += [at]
    }

    by_round[by_round.size - 1].push(index)
  }

  by_round
}

// The number of each contest's round, counting from `first`.
pub fn numbers_of(by_round: [List<Int>], count: Size, first: Size) -> List<Size> {
  proved require has_each_once(by_round, count)
  claim result.size == count
  claim every r in 0..by_round.size {
    every index in by_round[r] { result[index] == first + r }
  }

  var numbers = List<Size>.filled(count, 0)
  for r, round in by_round {
    invariant every s in 0..r {
      every index in by_round[s] { numbers[index] == first + s }
    }

    for index in round { numbers[index] = first + r }
  }

  numbers
}

// If a ledger's numbers are right for its contests, their rounds still share no student.
pub proof fn saved_rounds_are_safe(contests: [[Student]], numbers: [Size]) {
  require numbers.size == contests.size, keeps_order(contests, numbers.map(n => Int(n)))
  claim if regroup(numbers) returns found { is_safe(found, contests) }
}

// A correction goes through the history a run at a time, and numbers each run's rounds after those
// of the last. So the numbers that it saves are right for the next correction.
pub proof fn new_numbers_are_right(
  done: [[Student]],
  numbers: [Int],
  first: Size,
  run: [[Student]],
  by_round: [List<Int>],
) {
  require numbers.size == done.size, keeps_order(done, numbers), numbers.all(n => n < first)
  require has_each_once(by_round, run.size), is_safe(by_round, run)
  claim if numbers_of(by_round, run.size, first) returns added {
    keeps_order(done + run, numbers + added.map(n => Int(n)))
      and added.all(n => n < first + by_round.size)
  }

  if numbers_of(by_round, run.size, first) returns added {
    prove every i in 0..run.size {
      first <= added[i] < first + by_round.size and by_round[added[i] - first].has(i)
    }
  }
}

spec fn overlap(a: [Student], b: [Student]) -> Bool {
  any student in a { b.has(student) }
}

// A contest that shares a student with an earlier one has a higher number.
spec fn keeps_order(contests: [[Student]], numbers: [Int]) -> Bool {
  every later in 0..min(numbers.size, contests.size) {
    every earlier in 0..later {
      if overlap(contests[earlier], contests[later]) { numbers[earlier] < numbers[later] }
    }
  }
}
