import ./outlook

test "the example's plan works as drawn, and strands people in each worse storm" {
  example = san_isidro()
  expect example.is_sound() and example.village.population() == 114
  expect outlook.outlooks(example).map(it => it.people_stranded() > 0) == [false, true, true, true]
}

test "the example's routes close at these minutes, under each storm" {
  example = san_isidro()
  closings = outlook.outlooks(example).map(under => {
    example.village.routes.map(route => Int(under.network.closing_of(route.id) else 480))
  })

  expect closings == [
    [336, 382, 480, 480, 458, 403, 364, 275, 207, 313, 207],
    [291, 337, 480, 480, 413, 358, 319, 230, 162, 268, 162],
    [313, 365, 480, 458, 442, 387, 353, 252, 189, 288, 189],
    [268, 320, 480, 413, 397, 342, 308, 207, 144, 243, 144],
  ]
}
