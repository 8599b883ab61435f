// The Elo chance that one student finishes ahead of another, as an integer.

// A chance is a count of 2^-24ths, so this stands for 1.
pub const certain = 1 << 24

// From this lead on, the chance rounds to `certain`.
pub const reach = 3011

// The chance for each lead from -reach to reach.
const chances: List<u32> = tabulate()

// The chance of beating a student whose rating is lower by `lead`: 1 / (1 + 10^(-lead / 400)).
pub fn of_winning(lead: Int) -> Int { chances[reach + lead.clamp(-reach, reach)] }

// The chances for `lead`, `lead + 1` and so on, which all have to be within reach.
pub inline fn run_from(lead: Int, size: Size) -> [u32] {
  chances[reach + lead..reach + lead + size]
}

// The distance between the ratings whose expected places are summed exactly.
pub const spacing = 32

// The third differences of the chances, at that spacing, from a lead of -bend_reach on. They fit in
// 16 bits, and are 0 far from the middle.
const bend_reach = 2 * reach
const bends: List<i16> = List.filled_by(2 * bend_reach, k => i16(bend(k - bend_reach)))

// No bend is larger than this.
pub const greatest_bend = 1 << 14

fn bend(lead: Int) -> Int {
  (of_winning(lead + 3 * spacing) - of_winning(lead))
    - 3 * (of_winning(lead + 2 * spacing) - of_winning(lead + spacing))
}

// The bends for `lead`, `lead + 1` and so on, if the table goes that far.
pub inline fn bends_from(lead: Int, size: Size) -> [i16]? {
  bends.slice(bend_reach + lead, bend_reach + lead + size)
}

// It uses no floats, so that every machine builds the same table.
fn tabulate() -> List<u32> {
  one: i128 = 1 << 60
  step: i128 = 1_146_303_820_432_357_733  // 10^(-1 / 400), in 2^-60ths
  var by_lead = List<u32>.filled(2 * reach + 1, 0), odds_against = one
  for lead in 0..=reach {
    whole = one + odds_against
    chance = u32((one * certain + whole / 2) / whole)
    by_lead[reach + lead] = chance
    by_lead[reach - lead] = certain - chance
    odds_against = odds_against * step / one
  }

  by_lead
}
