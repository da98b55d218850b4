test "names are found by their positions, even when some share a slot" {
  var names = Names()
  for n in 0..1000 {
    expect names.position("Company {n}") is none
    expect names.add("Company {n}") == n
  }

  for n in 0..1000 {
    expect names.position("Company {n}") == u32(n) and names.at(n) == "Company {n}"
  }

  expect names.position("") is none
}
