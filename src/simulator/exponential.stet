// Draws from the exponential distribution by Marsaglia and Tsang's ziggurat. The detector needs
// thousands of these for each shot, and a logarithm for each would take most of the run's time.
import random

// The curve exp(-x) is covered by a stack of strips of equal area. The lowest includes the tail.
const strips = 256
const tail_start = 7.69711747013105
const strip_area = (tail_start + 1.0) * (-tail_start).exp()
const widths: [F64; strips + 1] = make_widths()

fn make_widths() -> [F64; strips + 1] {
  var made = [0.0; strips + 1]
  made[0] = tail_start + 1.0
  made[1] = tail_start
  for strip in 2..strips {
    below = made[strip - 1]
    made[strip] = -((-below).exp() + strip_area / below).ln()
  }

  made
}

// Returns a number with a mean of 1.
pub inline fn draw(edit rng: random.Rng) -> F64 {
  loop {
    bits = rng.next()
    strip = Int(bits % strips)
    x = F64(Int(bits >> 11)) / F64(1 << 53) * widths[strip]

    // Nearly every point is under the next strip up, and so under the curve.
    if x < widths[strip + 1] { return x }
    if strip == 0 { return tail_start - (1.0 - rng.float()).ln() }
    if is_under_curve(strip, x, rng.float()) { return x }
  }
}

fn is_under_curve(strip: Int, x: F64, fraction_up: F64) -> Bool {
  bottom = (-widths[strip]).exp()
  top = (-widths[strip + 1]).exp()
  bottom + fraction_up * (top - bottom) < (-x).exp()
}
