// A fast Fourier transform. It leaves its answers in bit-reversed order, which saves a pass, since
// they're only ever added up by frequency.

import math { tau }

// The logarithm of a transform's size.
pub type Bits = Int where 2 <= it <= 32

pub type Transform {
  bits: Bits,
  // The factors for a block with halves of size h are at h..2h, so each pass reads them in order.
  cosines: List<F32>,
  sines: List<F32>,
}
  claim @cosines.size == 1 << @bits and @sines.size == 1 << @bits

pub fn Transform.new(bits: Bits) -> Transform {
  claim result.size() == 1 << bits

  var cosines = List.filled(1 << bits, F32(0)), sines = List.filled(1 << bits, F32(0))
  for level in 0..bits {
    half = 1 << level
    for k in 0..half {
      angle = -tau * F64(k) / F64(2 * half)
      cosines[half + k] = F32(angle.cos())
      sines[half + k] = F32(angle.sin())
    }
  }

  Transform { bits, cosines, sines }
}

pub fn Transform.size(self) -> Size { 1 << @bits }

// The frequency of the answer in a slot, in cycles for each window. A negative frequency counts as
// the positive one. So if one real signal is passed as `real` and another as `imaginary`, the slots
// of a frequency add up to the power that the two have there together.
pub fn Transform.cycles(self, slot: Size) -> Int {
  claim 0 <= result <= @size() / 2

  var bin = 0
  for bit in 0..@bits { bin = bin * 2 + ((slot >> bit) & 1) }
  min(bin, @size() - bin)
}

// Transforms a signal, and adds the power in each slot to `power`. The signal is used up.
pub simd fn Transform.add_power(self, edit real: [F32], edit imaginary: [F32], edit power: [F32]) {
  require real.size == @size(), imaginary.size == real.size, power.size == real.size

  for level in reverse 2..@bits {
    half = 1 << level
    for block in 0..real.size >> (level + 1) {
      start = block * 2 * half
      middle = start + half
      end = middle + half
      butterflies(
        edit real[start..middle],
        edit real[middle..end],
        edit imaginary[start..middle],
        edit imaginary[middle..end],
        @cosines[half..2 * half],
        @sines[half..2 * half],
      )
    }
  }

  // The last two passes only multiply by 1 and -i, so they're done together.
  for block in 0..real.size / 4 {
    at = block * 4
    (even_real, even_imaginary) = (real[at] + real[at + 2], imaginary[at] + imaginary[at + 2])
    (odd_real, odd_imaginary) = (real[at + 1] + real[at + 3], imaginary[at + 1] + imaginary[at + 3])
    power[at] += squared(even_real + odd_real, even_imaginary + odd_imaginary)
    power[at + 1] += squared(even_real - odd_real, even_imaginary - odd_imaginary)

    (gap_real, gap_imaginary) = (real[at] - real[at + 2], imaginary[at] - imaginary[at + 2])
    turned_real = imaginary[at + 1] - imaginary[at + 3]
    turned_imaginary = real[at + 3] - real[at + 1]
    power[at + 2] += squared(gap_real + turned_real, gap_imaginary + turned_imaginary)
    power[at + 3] += squared(gap_real - turned_real, gap_imaginary - turned_imaginary)
  }
}

inline fn butterflies(
  edit low_real: [F32],
  edit high_real: [F32],
  edit low_imaginary: [F32],
  edit high_imaginary: [F32],
  cosines: [F32],
  sines: [F32],
) {
  require low_real.size == sines.size, high_real.size == sines.size, cosines.size == sines.size
  require low_imaginary.size == sines.size, high_imaginary.size == sines.size

  for k in 0..sines.size {
    real = low_real[k] - high_real[k]
    imaginary = low_imaginary[k] - high_imaginary[k]
    low_real[k] += high_real[k]
    low_imaginary[k] += high_imaginary[k]
    high_real[k] = real * cosines[k] - imaginary * sines[k]
    high_imaginary[k] = real * sines[k] + imaginary * cosines[k]
  }
}

fn squared(real: F32, imaginary: F32) -> F32 { real * real + imaginary * imaginary }
