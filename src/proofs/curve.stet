// What follows from the curve's corners, for the times between them.
part of curve

pub proof fn never_goes_back(curve: Curve, earlier: Time, later: Time) {
  require earlier <= later
  claim curve.begun_at(earlier) <= curve.begun_at(later)
  claim curve.offset_at(later) <= curve.begun_at(later) <= curve.offset_at(later) + 1
  claim curve.begun_at(later) <= curve.end().offset
}
