import ./outlook

test "the example's plan works as drawn, and strands people in each worse storm" {
  example = san_isidro()
  expect example.is_sound() and example.village.population() == 114
  expect outlook.outlooks(example).map(it => it.people_stranded() > 0) == [false, true, true, true]
}
