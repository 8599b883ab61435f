test "every chance is the Elo formula's, rounded to the nearest" {
  for lead in -4000..=4000 {
    exact = F64(certain) / (1.0 + F64(10).pow(F64(-lead) / 400.0))
    expect (F64(of_winning(lead)) - exact).abs() <= 0.5
  }
}

test "two students' chances against each other add up to 1" {
  for lead in 0..=4000 { expect of_winning(lead) + of_winning(-lead) == certain }
}

test "a run has the chances of consecutive leads" {
  for lead in -reach..=reach {
    size = min(32, reach + 1 - lead)
    expect run_from(lead, size).map(chance => Int(chance))
      == List.filled_by(size, k => of_winning(lead + k))
  }
}

test "no bend is larger than the greatest" {
  expect bends.by_lead.all(size => Int(size).abs() < greatest_bend)
}
