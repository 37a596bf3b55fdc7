// Why a rotation and its opposite cancel, to within rounding.
part of vector

// A direction has unit length, but for rounding, and the opposite angle mirrors it.
fn is_sound(degrees: Int) -> Bool {
  (cosine, sine) = direction(degrees)
  cosine.abs() <= scale
    and sine.abs() <= scale
    and (cosine * cosine + sine * sine - scale * scale).abs() <= 2 * scale
    and direction(-degrees) == (cosine, -sine)
}

proof fn table_is_sound(degrees: Int) {
  require degrees > Int.min_value()
  claim is_sound(degrees)

  // The prover works out all 360 entries.
  prove every angle in 0..360 { is_sound(angle) }
  prove is_sound(degrees.floor_mod(360))
}

proof fn rounding_is_small(x: Int, y: Int, cosine: Int, sine: Int, along: Int, across: Int) {
  require cosine.abs() <= scale and sine.abs() <= scale
  require (cosine * cosine + sine * sine - scale * scale).abs() <= 2 * scale
  require along == (x * cosine + y * sine) / scale and across == (y * cosine - x * sine) / scale
  require along.abs() <= 12_000 and across.abs() <= 12_000
  claim ((along * cosine - across * sine) / scale - x).abs() <= 3

  norm = cosine * cosine + sine * sine
  lost_along = x * cosine + y * sine - along * scale
  lost_across = y * cosine - x * sine - across * scale
  back = along * cosine - across * sine

  // There and back multiplies x by the direction's squared length, less what the divisions lost.
  prove back * scale == x * norm - lost_along * cosine + lost_across * sine
  product_within(lost_along, scale, cosine, scale)
  product_within(lost_across, scale, sine, scale)
  product_within(along, 12_000, cosine, scale)
  product_within(across, 12_000, sine, scale)
  product_within(x, 25_000, norm - scale * scale, 2 * scale)
}

proof fn product_within(a: Int, most_a: Int, b: Int, most_b: Int) {
  require -most_a <= a <= most_a and -most_b <= b <= most_b
  claim -most_a * most_b <= a * b <= most_a * most_b
}
