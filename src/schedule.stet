// Works out which contests can be rated side by side.
import ./roster { Student }

// Takes each contest's entrants, in date order, and groups the contests' indexes into rounds. A
// round has all the contests whose inputs are ready once the rounds before it have run.
pub fn rounds(contests: [[Student]], student_count: Size) -> List<List<Int>> {
  var by_round = List<List<Int>>()
  for index, round in round_numbers(contests, student_count) {
    by_round.grow_to(round + 1, [])
    by_round[round].push(index)
  }

  by_round
}

// Links each contest to its entrants' previous ones: it goes in the round after the last of those.
fn round_numbers(contests: [[Student]], student_count: Size) -> List<Int> {
  // The round after that of each student's previous contest.
  var free_from = List<u32>.filled(student_count, 0), numbers = List<Int>()
  for entrants in contests {
    var round: u32 = 0
    for student in entrants { round = max(round, free_from[student]) }
    for student in entrants { free_from[student] = round + 1 }
    numbers.push(round)
  }

  numbers
}
