import ./units { read_fraction }

test "a rate of 1/N is once in N years, and not once in fewer" {
  years = each(2, 3, 300, 475, 1000, 2475, 1_000_000)
  rate = read_fraction("1/{years}") else panic("that's a fraction")
  expect once_in(years) <= rate < once_in(years - 1)
}
