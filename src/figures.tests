expect with_places(10002, 4) == "1.0002" and with_places(-7, 4) == "-0.0007"

test "a fraction is rounded to three significant figures" {
  (top, bottom, text) = each(
    (72, 1000, "0.0720"),
    (-2, 3, "-0.667"),
    (0, 7, "0.00"),
    (1, 1, "1.00"),
    (1, 30_000_000_000, "0.0000000000333"),
    (1125, 100, "11.2"),
    (1135, 100, "11.4"),
    (99949, 1_000_000, "0.0999"),
    (9995, 100_000, "0.100"),
    (9994, 10, "999"),
    (9995, 10, "1000"),
    (123_456_789, 1, "123000000"),
  )
  expect three_significant(Integer.from_int(top), Integer.from_int(bottom)) == text
}
