test "a town can have several points, and can share them" {
  towns = read_towns("town,point\n宮古,P7\nKuji,P2\n宮古,P2\n")
  expect towns.points.keys() == ["P7", "P2"]
  expect towns.list == [Town { name: "宮古", points: [0, 1] }, Town { name: "Kuji", points: [1] }]
}

test "towns and points need names" {
  expect read_towns("town,point\n") fails Problem { line: none, .. }
  expect read_towns("town,point\n{each(",P1", "Kuji,")}\n") fails Problem { line: some(2), .. }
}
