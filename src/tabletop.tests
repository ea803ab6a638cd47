import json

test "a tabletop is accepted just if its homes have some depth, and a gap between them" {
  for depth in 100..=110 {
    for home_depth in List.filled_by(120, index => index - 1) + [Int.min_value(), Int.max_value()] {
      sent = json.object()
        .put("name", "Lawn")
        .put("width", 100)
        .put("depth", depth)
        .put("home_depth", home_depth)
        .put("obstacles", List<Int>())
        .finish()
      gap = i128(depth) - 2 * i128(home_depth)
      expect (json.try_decode<Tabletop>(sent) is not none) == (home_depth > 0 and gap > 0)
    }
  }
}
