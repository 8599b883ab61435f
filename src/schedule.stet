// Works out which contests can be rated side by side.
import ./names { Student }

// Takes each contest's entrants, in date order, and groups the contests' indexes into rounds. A
// round has all the contests whose inputs are ready once the rounds before it have run.
pub fn rounds(contests: [[Student]], student_count: Size) -> List<List<Int>> {
  // No contest is left out.
  claim every index in 0..contests.size {
    any round in result { round.has(index) }
  }

  // Two contests that share a student run in date order, and never side by side.
  claim every r in 0..result.size {
    every s in 0..result.size {
      every earlier in result[r] {
        every later in result[s] {
          if 0 <= earlier < later < contests.size and overlap(contests[earlier], contests[later]) {
            r < s
          }
        }
      }
    }
  }

  numbers = round_numbers(contests, student_count)
  var by_round = List<List<Int>>()
  for index, round in numbers {
    invariant every r in 0..by_round.size {
      every i in by_round[r] { 0 <= i < index and numbers[i] == r }
    }

    by_round.grow_to(Int(round) + 1, [])
    by_round[round].push(index)
  }

  by_round
}

// Links each contest to its entrants' previous ones: it goes in the round after the last of those.
fn round_numbers(contests: [[Student]], student_count: Size) -> List<u32> {
  claim result.size == contests.size and keeps_order(contests, result)

  // The round after that of each student's previous contest.
  var free_from = List<u32>.filled(student_count, 0), numbers = List<u32>()
  for index, entrants in contests {
    invariant every i in 0..index {
      every student in contests[i] { student < free_from.size and numbers[i] < free_from[student] }
    }

    numbers.push(book(entrants, edit free_from))
  }

  numbers
}

// Returns the first round in which all the entrants are free, and keeps them busy until the next.
fn book(entrants: [Student], edit free_from: [u32]) -> u32 {
  claim every student in entrants {
    student < free_from.size and (old free_from)[student] <= result < free_from[student]
  }

  claim every s in 0..free_from.size { (old free_from)[s] <= free_from[s] }

  var round: u32 = 0
  for student in entrants { round = max(round, free_from[student]) }
  for student in entrants { free_from[student] = round + 1 }
  round
}

spec fn overlap(a: [Student], b: [Student]) -> Bool {
  any student in a { b.has(student) }
}

spec fn keeps_order(contests: [[Student]], numbers: [u32]) -> Bool {
  every later in 0..min(numbers.size, contests.size) {
    every earlier in 0..later {
      if overlap(contests[earlier], contests[later]) { numbers[earlier] < numbers[later] }
    }
  }
}
