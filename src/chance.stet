// The Elo chance that one student finishes ahead of another, as an integer.

// A chance is a count of 2^-24ths, so this stands for 1.
pub const certain = 1 << 24

// From this lead on, the chance rounds to `certain`.
const reach = 3011

// How many chances `run_from` returns.
pub const run_size = 32

// The chance for each lead from -middle to middle. The flat ends are long enough for a whole run.
const middle = reach + run_size
const chances: List<u32> = tabulate()

// The chance of beating a student whose rating is lower by `lead`: 1 / (1 + 10^(-lead / 400)).
pub fn of_winning(lead: Int) -> Int { chances[middle + lead.clamp(-reach, reach)] }

// The chances for `lead`, `lead + 1` and so on.
pub inline fn run_from(lead: Int) -> [u32] {
  claim result.size == run_size

  start = middle + lead.clamp(-middle, reach)
  chances[start..start + run_size]
}

// It uses no floats, so that every machine builds the same table.
fn tabulate() -> List<u32> {
  one: i128 = 1 << 60
  step: i128 = 1_146_303_820_432_357_733  // 10^(-1 / 400), in 2^-60ths
  var by_lead = List<u32>.filled(2 * middle + 1, 0), odds_against = one
  for lead in 0..=middle {
    whole = one + odds_against
    chance = u32((one * certain + whole / 2) / whole)
    by_lead[middle + lead] = chance
    by_lead[middle - lead] = certain - chance
    odds_against = odds_against * step / one
  }

  by_lead
}
