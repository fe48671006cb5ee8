// For the tests of how far out surveyors and hikers are.

// Whether errors have this standard deviation, to within a tenth of it, and lean neither way.
pub fn scatter_by(errors: [F64], deviation: F64) -> Bool {
  count = F64(errors.size)
  (mean, spread) = (errors.sum() / count, (errors.sum(error => error * error) / count).sqrt())
  (spread / deviation - 1.0).abs() < 0.1 and mean.abs() < 0.15 * deviation
}
