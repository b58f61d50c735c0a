const report = "Runs: 4,975 used, 0 partly missing, 25 missing, 0 unexpected\nCombinations\n"

test "a report's counts may differ, however it was saved" (counts: [Size; 4]) {
  [a, b, c, d] = counts.map(count => count.with_commas()) else panic("there are four")
  line = "Runs: {a} used, {b} partly missing, {c} missing, {d} unexpected"
  saved =
    each(line, "\"{line}\"", line.replace(",", ";"), line.replace(", ", ",").replace(",", "\t"))
  expect is_result(saved, report)
}

test "a count has to be written as the report writes it" {
  count = each("", "12027", "1,2027", "01", "1 2027", "-1", "1.5", "1,", ",1", "１")
  expect not is_result("Runs: {count} used, 0 partly missing, 0 missing, 0 unexpected\n", report)
}

test "only the first line is looked at" {
  expect is_result("town,years\nKuji,500,防潮堤を確認\n", "\u{feff}town,years\nKuji,100\n")
  expect not is_result("\ntown,years\n", "\u{feff}town,years\n")
}

test "a note can't hide on a later line of the last heading, or in half a character" {
  expect not is_result("town,\"years\nnote\"\n", "town,years\n")
  expect is_result(['a', 0], "a\n") and not is_result(['a', 0, ','], "a\n")
}
