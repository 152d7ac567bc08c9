// The steps from how copies are grouped to what `shorten` claims.
part of copies

// Whether these are the points that the copies make, once each.
spec fn are_points_of(points: [Gist], copies: [Line]) -> Bool {
  points.all_distinct(it => it)
    and (every told in copies { points.has(point_of(told)) })
    and every point in points {
      any told in copies { point_of(told) == point }
    }
}

proof fn counting_points(points: [Gist], copies: [Line]) {
  require are_points_of(points, copies)

  claim points.size == line_count(copies)

  made = SpecSet.of(copies.map(point_of)).keys()
  pigeonhole(points, it => it, made)
  pigeonhole(made, it => it, points)
}

proof fn a_line_for_each_point(lines: [Line], points: [Gist], copies: [Line]) {
  require are_points_of(points, copies) and lines.size == points.size
  require every i in 0..lines.size {
    stands_for(lines[i], copies.filter(it => point_of(it) == points[i]))
  }

  claim say_once(lines, copies)
  claim every i in 0..lines.size { point_of(lines[i]) == points[i] }

  counting_points(points, copies)
  prove every i in 0..lines.size { point_of(lines[i]) == points[i] }
}

proof fn picking_beliefs(crossed_out: [CrossedOut], point: Gist) {
  claim beliefs_in(crossed_out.filter(it => point_of(it.belief) == point))
    == beliefs_in(crossed_out).filter(it => point_of(it) == point)
}

pub proof fn counting_in_any_order(one: [Line], other: [Line]) {
  require is_permutation(one, other)

  claim line_count(one) == line_count(other)

  points = SpecSet.of(one.map(point_of)).keys()
  prove are_points_of(points, one)
  counting_points(points, other)
}

pub proof fn saying_in_any_order(lines: [Line], one: [Line], other: [Line]) {
  require is_permutation(one, other) and say_once(lines, one)

  claim say_once(lines, other)

  counting_in_any_order(one, other)
}
