import ./helpers { played, sequence_of }

test "the parts are the steps, the bans and the order of neighbors" {
  expected: List<Part> = [:step(0), :ban(1, :save), :step(1), :step(2), :order(1), :order(2)]
  expect parts_of(sequence_of("hSmb")) == expected
}

test "taking a part away leaves all the others" {
  steps = sequence_of("hSmGb")
  expect without_part(steps, :step(1)) == sequence_of("hGSb")
  expect without_part(steps, :step(2)) == sequence_of("hSm")
  expect without_part(steps, :ban(2, :goose)) == sequence_of("hSmb")
  expect without_part(steps, :order(1)) == sequence_of("mShGb")
}

test "only a near miss shows that a part matters" {
  steps = sequence_of("hSm")
  expect shows_it_matters(played("hsm"), steps, :ban(1, :save))
  expect shows_it_matters(played("mh"), steps, :order(1))
  expect shows_it_matters(played("sm"), steps, :step(0))
  expect not shows_it_matters(played("hm"), steps, :ban(1, :save))
  expect not shows_it_matters(played("hs"), steps, :ban(1, :save))
}
