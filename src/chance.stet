// The Elo chance that one student finishes ahead of another, as an integer.

// A chance is a count of 2^-24ths, so this stands for 1.
pub const certain = 1 << 24

// From this lead on, the chance rounds to `certain`.
pub const reach = 3011

// The chance for each lead from -reach to reach. The build checks what the proofs rely on.
type Chances { by_lead: List<u32> }
  where by_lead.size == 2 * reach + 1
    and by_lead[0] == 0
    and by_lead[reach - 1] < by_lead[reach]
    and by_lead[reach] == certain / 2
    and by_lead[2 * reach] == certain
    and every k in 0..2 * reach { by_lead[k] <= by_lead[k + 1] <= certain }

const chances = Chances { by_lead: tabulate() }

// The chance of beating a student whose rating is lower by `lead`: 1 / (1 + 10^(-lead / 400)).
pub fn of_winning(lead: Int) -> Int {
  claim result == at(lead)

  chances.by_lead[reach + lead.clamp(-reach, reach)]
}

// The same, for claims.
pub spec fn at(lead: Int) -> Int {
  opaque

  claim 0 <= result <= certain
  claim if lead <= -reach { result == 0 }
  claim if lead >= reach { result == certain }

  chances.by_lead[reach + max(-reach, min(lead, reach))]
}

// The chances for `lead`, `lead + 1` and so on, which all have to be within reach.
pub inline fn run_from(lead: Int, size: Size) -> [u32] {
  claim result.size == size and every k in 0..size { result[k] == at(lead + k) }

  chances.by_lead[reach + lead..reach + lead + size]
}

// The distance between the ratings whose expected places are summed exactly.
pub const spacing = 32

// The third differences of the chances, at that spacing, from a lead of -bend_reach on. They fit in
// 16 bits, and are 0 far from the middle.
const bend_reach = 2 * reach
const bends = Bends.new()

type Bends { by_lead: List<i16> }
  claim every k in 0..@by_lead.size {
    @by_lead[k] == bend_at(k - bend_reach) and -greatest_bend <= @by_lead[k] <= greatest_bend
  }

fn Bends.new() -> Bends {
  var by_lead = List<i16>()
  for lead in -bend_reach..bend_reach {
    found = bend(lead)
    if found.abs() > greatest_bend { panic("a bend is too large") }
    by_lead.push(i16(found))
  }

  Bends { by_lead }
}

// No bend is larger than this.
pub const greatest_bend = 1 << 14

pub spec fn bend_at(lead: Int) -> Int {
  at(lead + 3 * spacing) - 3 * at(lead + 2 * spacing) + 3 * at(lead + spacing) - at(lead)
}

fn bend(lead: Int) -> Int {
  claim result == bend_at(lead)

  (of_winning(lead + 3 * spacing) - of_winning(lead))
    - 3 * (of_winning(lead + 2 * spacing) - of_winning(lead + spacing))
}

// The bends for `lead`, `lead + 1` and so on, if the table goes that far.
pub inline fn bends_from(lead: Int, size: Size) -> [i16]? {
  claim if result is some(run) {
    run.size == size and every k in 0..size {
      run[k] == bend_at(lead + k) and -greatest_bend <= run[k] <= greatest_bend
    }
  }

  bends.by_lead.slice(bend_reach + lead, bend_reach + lead + size)
}

// It uses no floats, so that every machine builds the same table.
fn tabulate() -> List<u32> {
  one: i128 = 1 << 60
  step: i128 = 1_146_303_820_432_357_733  // 10^(-1 / 400), in 2^-60ths
  var by_lead = List<u32>.filled(2 * reach + 1, 0), odds_against = one
  for lead in 0..=reach {
    whole = one + odds_against
    chance = u32((one * certain + whole / 2) / whole)
    by_lead[reach + lead] = chance
    by_lead[reach - lead] = certain - chance
    odds_against = odds_against * step / one
  }

  by_lead
}

// A greater lead is never worse.
pub proof fn rises(lead: Int, greater: Int) {
  require lead <= greater
  claim at(lead) <= at(greater)
  decreases greater - lead

  if lead < greater { rises(lead, greater - 1) }
}

// Equals have even chances, and one point makes a difference.
pub proof fn is_even() { claim at(0) == certain / 2 and at(-1) < at(0) }
