test "the tail agrees with the incomplete gamma function, for as many df as a search can have" {
  // These were worked out to 30 digits by Python's mpmath.
  references: List<(F64, Int, F64)> = [
    (1e-12, 1, 9.99999202115e-1),
    (3.841, 1, 5.00136837640e-2),
    (44.34, 1, 2.76018357925e-11),
    (1400.0, 1, 2.10101451626e-306),
    (5.991, 2, 5.00116150266e-2),
    (0.5, 3, 9.18891411655e-1),
    (9.74, 4, 4.50426542399e-2),
    (30.0, 7, 9.49597250813e-5),
    (1500.0, 1500, 4.95144193336e-1),
    (2000.0, 1501, 6.72286946140e-17),
    (99_000.0, 99_225, 6.92855867657e-1),
    (100_500.0, 99_224, 2.16089733253e-3),
    (101_500.0, 99_225, 1.99054066833e-7),
  ]
  for (statistic, df, tail) in references {
    expect (upper_tail(statistic, df) / tail - 1.0).abs() < 1e-9
  }
}

test "the tail runs from one to zero" {
  df = each(1, 2, 3, 4, 99_225)
  expect upper_tail(0.0, df) == 1.0 and upper_tail(1e-300, df) == 1.0
  expect upper_tail(1e9, df) == 0.0
}
