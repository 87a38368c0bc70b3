test "a bird lands on its perch within ten seconds, however it sets out" (
  x: i8,
  y: i8,
  heading: u8,
) {
  var body = Body {
    at: vec2(F32(x), F32(y)),
    velocity: shading.direction(F32(heading)) * darting_speed,
  }

  for _ in 0..600 { body.settle_on(vec2(3, 4)) }
  expect body.is_perched() and body.at == vec2(3, 4)
}
