type Small = Int where 0 <= it <= 20

expect date_text(1_799_366_400_250) == "2027-01-08T00:00:00.250Z"

test "a cover has just the moments of its spans" (pairs: List<(Small, Small)>, from: Small) {
  spans = pairs.filter_map(((start, end)) => Span.between(start, end))
  cover = Cover.of(spans)
  inside = List.filled_by(22, moment => spans.any(span => span.start <= moment < span.end))

  expect cover.has(from) == inside[from]
  edge = cover.next_edge(from, 21)
  expect inside[from..edge].all(is_in => is_in == inside[from])
  expect edge == 21 or inside[edge] != inside[from]
  for end in from + 1..22 {
    span = Span { start: from, end }
    expect cover.has_all(span) == inside[from..end].all(is_in => is_in)
    expect cover.length_outside(span) == inside[from..end].count(is_in => not is_in)
  }
}
