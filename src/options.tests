test "lists are put in order, without repeats" {
  expect Heights.read("10, 0.5,0,10.00") == Heights { list: [0, 50, 1000] }
  expect Periods.read("1000,1,1000") == Periods { list: [1, 1000] }
}

test "a height has to be whole centimeters, and a period whole years" {
  expect Heights.read(each("", "1,", "-1", "0.005", "601", "3m")) is none
  expect Periods.read(each("", "0", "1.5", "1,000")) is none
}

test "marks are written as a run's heights are" {
  expect Marks.read("9.999E+01, 0 ,\u{3000}-9999,.5") == Marks { list: [99.99, 0.0, -9999.0, 0.5] }
}
