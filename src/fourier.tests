import random

// The power of a real signal at one frequency, straight from the definition.
fn plain_power(signal: [F32], cycles: Int) -> F64 {
  var real = 0.0, imaginary = 0.0
  for at, sample in signal {
    angle = tau * F64(at * cycles) / F64(signal.size)
    real += F64(sample) * angle.cos()
    imaginary += F64(sample) * angle.sin()
  }

  mirrors = if cycles == 0 or cycles * 2 == signal.size { 1.0 } else { 2.0 }
  mirrors * (real * real + imaginary * imaginary)
}

test "two signals' power at each frequency is the plain transform's" {
  transform = Transform.new(each(2..=8))
  size = transform.size()
  var rng = random.new(7)
  left = List.filled_by(size, _ => F32(rng.float() - 0.5))
  right = List.filled_by(size, _ => F32(rng.float() - 0.5))

  var real = copy left, imaginary = copy right, power = List.filled(size, F32(0))
  transform.add_power(edit real, edit imaginary, edit power)

  var totals = List.filled(size / 2 + 1, 0.0)
  for slot, amount in power { totals[transform.cycles(slot)] += F64(amount) }
  for cycles, total in totals {
    expect (total - plain_power(left, cycles) - plain_power(right, cycles)).abs() < 0.001
  }
}

test "power is added to what's there" {
  var real = [F32(1); 4], imaginary = [F32(0); 4], power = [F32(1); 4]
  Transform.new(2).add_power(edit real, edit imaginary, edit power)
  expect power == [17.0, 1.0, 1.0, 1.0]
}
