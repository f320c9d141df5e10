test "two ants in one spot move apart" {
  idler = Ant(:worker)
  var pair: List<Body> = [Body(idler, 0), Body { ..Body(idler, 3), at: shading.vec2(0.01, 0) }]
  for _ in 0..60 {
    jostle(edit pair)
    for edit body in pair { body.follow(idler) }
  }

  expect (pair[0].at - pair[1].at).length() > 0.12
}
