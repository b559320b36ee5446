// Measures how well an engine's speed and pull explain a sound level, by least squares.

// The sums of the three quantities, and of each pair's products.
pub type Sums {
  pub readonly count: F64 = 0.0,
  level: F64 = 0.0,
  rpm: F64 = 0.0,
  pull: F64 = 0.0,
  level_level: F64 = 0.0,
  rpm_rpm: F64 = 0.0,
  pull_pull: F64 = 0.0,
  level_rpm: F64 = 0.0,
  level_pull: F64 = 0.0,
  rpm_pull: F64 = 0.0,
}

pub fn Sums.new() -> Sums { Sums {} }

pub fn Sums.add(edit self, level: F64, rpm: F64, pull: F64) {
  @count += 1.0
  @level += level
  @rpm += rpm
  @pull += pull
  @level_level += level * level
  @rpm_rpm += rpm * rpm
  @pull_pull += pull * pull
  @level_rpm += level * rpm
  @level_pull += level * pull
  @rpm_pull += rpm * pull
}

// The fit's R², where neither the speed nor the pull is allowed to make the cabin quieter.
pub fn Sums.fit(self) -> F64 {
  level = @spread(@level_level, @level)
  rpm = @spread(@rpm_rpm, @rpm)
  pull = @spread(@pull_pull, @pull)
  with_rpm = @correlation(@level_rpm, @level * @rpm, level * rpm)
  with_pull = @correlation(@level_pull, @level * @pull, level * pull)
  shared = @correlation(@rpm_pull, @rpm * @pull, rpm * pull)

  do_both_help = with_rpm > shared * with_pull and with_pull > shared * with_rpm
  explained = if not do_both_help or shared.abs() > 0.999 {
    max(max(with_rpm, with_pull), 0.0).powi(2)
  } else {
    (with_rpm.powi(2) + with_pull.powi(2) - 2.0 * with_rpm * with_pull * shared)
      / (1.0 - shared.powi(2))
  }

  // Rounding can take a perfect fit of a few rows past 1.
  min(explained, 1.0)
}

// The root of the squared distances from the mean. It's 0 if they're only rounding errors, or so
// small that squaring them loses digits.
fn Sums.spread(self, sum_of_squares: F64, sum: F64) -> F64 {
  squares = sum_of_squares - sum * sum / @count
  if squares > max(1e-9 * sum_of_squares, 1e-100) { squares.sqrt() } else { 0.0 }
}

fn Sums.correlation(self, sum_of_products: F64, product_of_sums: F64, spreads: F64) -> F64 {
  if spreads > 0.0 { (sum_of_products - product_of_sums / @count) / spreads } else { 0.0 }
}
