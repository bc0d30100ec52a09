fn pose_count(text: Str, turning: Turning) -> Int {
  var poses = List<Pose>()
  for shape in parse_shapes(text).map(it => it.pose) {
    for pose in shape.all_turned(turning) { poses.push_unique(pose) }
  }

  poses.size
}

test "the families have the known numbers of fixed polyominoes" {
  expect pose_count("monominoes", :flip) == 1
  expect pose_count("dominoes", :flip) == 2
  expect pose_count("trominoes", :flip) == 6
  expect pose_count("tetrominoes", :flip) == 19
  expect pose_count("pentominoes", :flip) == 63
}

test "rotating a piece never flips it over" {
  expect pose_count("L4", :rotate) == 4 and pose_count("L4", :fixed) == 1
  expect not parse_rows(".xx/xx.").all_turned(:rotate).has(parse_rows("xx./.xx"))
  expect parse_rows("x./x./xx").turned(:clockwise) == parse_rows("xxx/x..")
}

test "blank margins don't change a shape" {
  expect parse_shapes("..../.XXX/..X/").map(it => it.pose) == parse_shapes("T4").map(it => it.pose)
}

test "a bad shape is refused" {
  expect parse_shapes("Q4") fails :unknown
  expect parse_shapes("x./.x") fails :not_joined
  expect parse_shapes(each("", "..")) fails :not_joined
}
