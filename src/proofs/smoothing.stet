// Lemmas for `smoothing_hides_seams`. What's smoothed on a seam depends only on the point in space.

part of cubefaces

spec fn shown_level(panorama: Cube, spot: Spot, k: Int) -> Int {
  level_at(panorama, spot.shown(panorama.tiles.side).center(panorama.tiles.side), k)
}

// The same sum, of the pixels that an upright face shows.
spec fn shown_sum(panorama: Cube, face: Face, s: Int, t: Int, k: Int) -> Int {
  side = panorama.tiles.side
  (left, right, top, bottom) = (lower(s, side), upper(s, side), lower(t, side), upper(t, side))
  shown_level(panorama, Spot { face, x: left, y: top }, k)
    + shown_level(panorama, Spot { face, x: right, y: top }, k)
    + shown_level(panorama, Spot { face, x: left, y: bottom }, k)
    + shown_level(panorama, Spot { face, x: right, y: bottom }, k)
}

spec fn level_at(panorama: Cube, point: Point, k: Int) -> Int {
  opaque

  level(panorama.color(geometry.spot_at(point, panorama.tiles.side)), k)
}

proof fn smooths_shown(
  panorama: Cube,
  picture: Image,
  face: Face,
  border: Int,
  s: Int,
  t: Int,
  k: Int,
) {
  side = panorama.tiles.side

  require panorama.is_face(picture, Placement { face }, border), border >= 1
  require s.abs() <= side, t.abs() <= side

  claim smoothed(picture, s, t, k) == shown_sum(panorama, face, s, t, k)

  (left, right, top, bottom) = (lower(s, side), upper(s, side), lower(t, side), upper(t, side))
  reads_shown(panorama, picture, border, Spot { face, x: left, y: top }, k)
  reads_shown(panorama, picture, border, Spot { face, x: right, y: top }, k)
  reads_shown(panorama, picture, border, Spot { face, x: left, y: bottom }, k)
  reads_shown(panorama, picture, border, Spot { face, x: right, y: bottom }, k)
}

proof fn reads_shown(panorama: Cube, picture: Image, border: Int, spot: Spot, k: Int) {
  side = panorama.tiles.side

  require panorama.is_face(picture, Placement { face: spot.face }, border), border >= 1
  require -1 <= spot.x <= side, -1 <= spot.y <= side

  claim level(picture.color(border + spot.x, border + spot.y), k) == shown_level(panorama, spot, k)

  geometry.borders_adjoin(spot, side)
  unfold panorama.placed(Placement { face: spot.face }, border, border + spot.x, border + spot.y)
}

// What's smoothed at a point on a seam, whichever face it's seen from.
spec fn seam_sum(panorama: Cube, point: Point, k: Int) -> Int {
  opaque

  Point { x, y, z } = point
  side = panorama.tiles.side
  (inner_x, inner_y, inner_z) = (inward(x), inward(y), inward(z))
  if x.abs() == side and y.abs() == side and z.abs() == side {
    2 * level_at(panorama, Point { x: inner_x, y, z: inner_z }, k)
      + level_at(panorama, Point { x, y: inner_y, z: inner_z }, k)
      + level_at(panorama, Point { x: inner_x, y: inner_y, z }, k)
  } else {
    // Along the seam, the point is at the center of a pixel or between two.
    spread = (x + y + z + side + 1).floor_mod(2)
    across_seam(panorama, point, spread, k) + across_seam(panorama, point, -spread, k)
  }
}

// The two pixels that meet across a seam, `shift` half pixels along it from a point.
spec fn across_seam(panorama: Cube, point: Point, shift: Int, k: Int) -> Int {
  Point { x, y, z } = point
  side = panorama.tiles.side
  if x.abs() < side {
    level_at(panorama, Point { x: x + shift, y: inward(y), z }, k)
      + level_at(panorama, Point { x: x + shift, y, z: inward(z) }, k)
  } else if y.abs() < side {
    level_at(panorama, Point { x: inward(x), y: y + shift, z }, k)
      + level_at(panorama, Point { x, y: y + shift, z: inward(z) }, k)
  } else {
    level_at(panorama, Point { x: inward(x), y, z: z + shift }, k)
      + level_at(panorama, Point { x, y: inward(y), z: z + shift }, k)
  }
}

spec fn inward(along: Int) -> Int {
  if along < 0 { along + 1 } else { along - 1 }
}

proof fn on_a_seam(panorama: Cube, face: Face, s: Int, t: Int, k: Int) {
  side = panorama.tiles.side

  require max(s.abs(), t.abs()) == side

  point = geometry.in_space(face, s, t, side)
  claim shown_sum(panorama, face, s, t, k) == seam_sum(panorama, point, k)

  (left, right, top, bottom) = (lower(s, side), upper(s, side), lower(t, side), upper(t, side))
  if t.abs() < side {
    meet_sideways(panorama, face, s, top, k)
    meet_sideways(panorama, face, s, bottom, k)
    on_an_edge(panorama, face, s, t, k)
  } else if s.abs() < side {
    meet_upward(panorama, face, left, t, k)
    meet_upward(panorama, face, right, t, k)
    on_an_edge(panorama, face, s, t, k)
  } else {
    on_a_corner(panorama, face, s, t, k)
  }
}

// The two pixels that meet at a point on a face's left or right edge.
spec fn sideways_pair(panorama: Cube, face: Face, s: Int, t: Int, k: Int) -> Int {
  side = panorama.tiles.side
  level_at(panorama, geometry.in_space(face, inward(s), t, side), k)
    + level_at(panorama, geometry.in_space(face, s, t, side - 1), k)
}

// The same, on its upper or lower edge.
spec fn upward_pair(panorama: Cube, face: Face, s: Int, t: Int, k: Int) -> Int {
  side = panorama.tiles.side
  level_at(panorama, geometry.in_space(face, s, inward(t), side), k)
    + level_at(panorama, geometry.in_space(face, s, t, side - 1), k)
}

proof fn meet_sideways(panorama: Cube, face: Face, s: Int, y: Int, k: Int) {
  side = panorama.tiles.side

  require s.abs() == side, 0 <= y < side

  (left, right) = (Spot { face, x: lower(s, side), y }, Spot { face, x: upper(s, side), y })
  claim shown_level(panorama, left, k) + shown_level(panorama, right, k)
    == sideways_pair(panorama, face, s, 2 * y + 1 - side, k)

  geometry.borders_adjoin(left, side)
  geometry.borders_adjoin(right, side)
  cases face, s == side
}

proof fn meet_upward(panorama: Cube, face: Face, x: Int, t: Int, k: Int) {
  side = panorama.tiles.side

  require t.abs() == side, 0 <= x < side

  (top, bottom) = (Spot { face, x, y: lower(t, side) }, Spot { face, x, y: upper(t, side) })
  claim shown_level(panorama, top, k) + shown_level(panorama, bottom, k)
    == upward_pair(panorama, face, 2 * x + 1 - side, t, k)

  geometry.borders_adjoin(top, side)
  geometry.borders_adjoin(bottom, side)
  cases face, t == side
}

proof fn on_an_edge(panorama: Cube, face: Face, s: Int, t: Int, k: Int) {
  side = panorama.tiles.side

  require max(s.abs(), t.abs()) == side, min(s.abs(), t.abs()) < side

  along = if t.abs() < side { t } else { s }
  (before, after) = (2 * lower(along, side) + 1 - side, 2 * upper(along, side) + 1 - side)
  point = geometry.in_space(face, s, t, side)
  claim seam_sum(panorama, point, k)
    == if t.abs() < side {
      sideways_pair(panorama, face, s, before, k) + sideways_pair(panorama, face, s, after, k)
    } else {
      upward_pair(panorama, face, before, t, k) + upward_pair(panorama, face, after, t, k)
    }

  spread = (point.x + point.y + point.z + side + 1).floor_mod(2)
  prove spread == (along + side + 1).floor_mod(2) by { cases face }
  prove before == along - spread and after == along + spread
  unfold seam_sum(panorama, point, k)
  cases face, t.abs() < side
}

proof fn on_a_corner(panorama: Cube, face: Face, s: Int, t: Int, k: Int) {
  side = panorama.tiles.side

  require s.abs() == side, t.abs() == side

  point = geometry.in_space(face, s, t, side)
  claim shown_sum(panorama, face, s, t, k) == seam_sum(panorama, point, k)

  (inner_x, inner_y) = (max(0, lower(s, side)), max(0, lower(t, side)))
  (outer_x, outer_y) = (inner_x + s.sign(), inner_y + t.sign())
  own = Spot { face, x: inner_x, y: inner_y }
  (beside, above) = (Spot { ..own, x: outer_x }, Spot { ..own, y: outer_y })
  corner = Spot { face, x: outer_x, y: outer_y }
  geometry.borders_adjoin(own, side)
  geometry.borders_adjoin(beside, side)
  geometry.borders_adjoin(above, side)
  geometry.borders_adjoin(corner, side)
  prove own.shown(side).center(side) == geometry.in_space(face, inward(s), inward(t), side)
  prove beside.shown(side).center(side) == geometry.in_space(face, s, inward(t), side - 1)
  prove above.shown(side).center(side) == geometry.in_space(face, inward(s), t, side - 1)
  prove corner.shown(side).center(side)
      == Point { x: inward(point.x), y: point.y, z: inward(point.z) } by {
    cases face
  }

  prove shown_sum(panorama, face, s, t, k)
      == shown_level(panorama, own, k)
        + shown_level(panorama, beside, k)
        + shown_level(panorama, above, k)
        + shown_level(panorama, corner, k) by {
    cases s < 0, t < 0
  }

  unfold seam_sum(panorama, point, k)
  cases face
}

proof fn shown_agree(panorama: Cube, a: Face, s: Int, t: Int, b: Face, u: Int, v: Int, k: Int) {
  side = panorama.tiles.side

  require s.abs() <= side, t.abs() <= side, u.abs() <= side, v.abs() <= side
  require geometry.in_space(a, s, t, side) == geometry.in_space(b, u, v, side)

  claim shown_sum(panorama, a, s, t, k) == shown_sum(panorama, b, u, v, k)

  if a != b { on_a_seam(panorama, a, s, t, k) }
}
