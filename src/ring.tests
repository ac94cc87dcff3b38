expect step(32, 1, 32) == 1 and step(1, -1, 32) == 32
expect distance(31, 2, 32) == 3 and distance(1, 17, 32) == 16
expect arc_around(16, 1, 16) == [14, 15, 16, 1, 2, 3]

test "an arc has each spoke within reach once, wherever it starts" {
  count = each(8, 10, 36, 144)
  for first in 1..=count {
    for width in 0..4 {
      arc = arc_around(first, step(first, width, count), count)
      for spoke in 1..=count {
        is_near = any i in 0..=width {
          distance(step(first, i, count), spoke, count) <= reach(count)
        }

        expect arc.count(other => other == spoke) == if is_near { 1 } else { 0 }
      }
    }
  }
}
