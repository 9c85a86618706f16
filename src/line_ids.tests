test "first-release lines fill the gaps in the other lines' numbers" {
  var placer = Placer(), placed = List<(Place, Text)>()
  for id in [Text("3f"), "9a", line_id(0), line_id(2)] { placed.push((placer.place_next(id), id)) }
  expect placed.sorted_by(it => it.0).map(it => it.1) == [line_id(0), "3f", line_id(2), "9a"]
}
