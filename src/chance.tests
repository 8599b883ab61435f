test "every chance is the Elo formula's, rounded to the nearest" {
  for lead in -4000..=4000 {
    exact = F64(certain) / (1.0 + F64(10).pow(F64(-lead) / 400.0))
    expect (F64(of_winning(lead)) - exact).abs() <= 0.5
  }
}

test "two students' chances against each other add up to 1" {
  for lead in 0..=4000 { expect of_winning(lead) + of_winning(-lead) == certain }
}

test "a run has the chances of consecutive leads, even past the ends of the table" {
  for lead in -3200..=3200 {
    expect run_from(lead).map(chance => Int(chance))
      == List.filled_by(run_size, k => of_winning(lead + k))
  }
}
