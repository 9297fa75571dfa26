// Why a rate's multiples round to the exact shares.
part of rate

spec fn word() -> Int { 1 << 64 }

spec fn Rate.value(self) -> Int { @high * word() + @low }

spec fn is_scale_for(total: Int, scale: Int) -> Bool {
  1 <= scale <= total < scale << total_bits and (scale == 1 or scale << (total_bits - 1) <= total)
}

// Whether `amount` is `top` millionths in units of 2^-64, with the margin that `Rate.new` adds.
spec fn is_just_above(amount: Int, top: Int) -> Bool {
  0 <= (amount - (64 << total_bits)) * million - top * word() <= 500_000_000_000
}

// Whether `value` is at least `top` millionths over `total`, and more by too little to matter.
spec fn is_close(value: Int, top: Int, total: Int, scale: Int) -> Bool {
  top * word() * scale <= value * total * million <= (top * word() + 18_000_000_000_000) * scale
}

// Dividing and replacing six bits move a rate by less than 64 units either way.
proof fn is_near(value: Int, quotient: Int, amount: Int, top: Int, total: Int, scale: Int) {
  require is_scale_for(total, scale), is_just_above(amount, top)
  require quotient * total <= amount * scale < (quotient + 1) * total
  require quotient - 63 <= value <= quotient + 63

  claim is_close(value, top, total, scale)

  prove (quotient - 63) * total <= value * total <= (quotient + 63) * total
}

// The exact rate is `top / bottom`. A multiple of it that isn't whole is at least `1 / bottom`
// below the next whole number, and the stored rate's multiple is too high by less than that.
proof fn rounds_alike(value: Int, top: Int, weight: Int, total: Int, scale: Int) {
  require 0 <= top <= total_score * million, 0 <= weight <= total, weight <= million
  require is_scale_for(total, scale), is_close(value, top, total, scale)

  spec bottom = million * total
  spec share = top * weight / bottom
  claim share * scale <= value * weight / word() < (share + 1) * scale
  claim 0 <= value * weight / word() < word()

  prove share * bottom <= top * weight < (share + 1) * bottom
  prove share * bottom * (word() * scale) <= top * weight * (word() * scale)
  prove top * word() * scale * weight <= value * bottom * weight
  prove value * bottom * weight <= (top * word() + 18_000_000_000_000) * scale * weight
  prove share * scale * word() * bottom
    <= value * weight * bottom
    < (share + 1) * scale * word() * bottom
  prove share * scale * word() <= value * weight < (share + 1) * scale * word()
  prove top * weight <= total_score * million * weight
  prove share * total <= total_score * weight
  prove share <= total_score
  prove if scale > 1 { share * (scale << 16) <= share * total }
}

proof fn has_multiple(rate: Rate, weight: Int, share: Int, scale: Int) {
  require scale == 1 << Int(rate.low % 64), 0 <= rate.value() * weight / word() < word()
  require share * scale <= rate.value() * weight / word() < (share + 1) * scale

  claim rate.multiple(weight) == share
}

proof fn is_exact(
  rate: Rate,
  score: Score,
  restart_chance: Millionths,
  weight: Int,
  total: Int,
  scale: Int,
) {
  require 0 <= weight <= min(total, million)
  require is_scale_for(max(total, 1), scale), scale == 1 << Int(rate.low % 64)
  require is_close(rate.value(), score * (million - restart_chance), max(total, 1), scale)

  claim rate.multiple(weight) == exact_share(score, restart_chance, weight, total)

  spec top = score * (million - restart_chance)
  if total > 0 {
    rounds_alike(rate.value(), top, weight, total, scale)
    has_multiple(rate, weight, top * weight / (million * total), scale)
  }
}
