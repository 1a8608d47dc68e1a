// Why dividing by the greatest common divisor leaves no common factor: it would make a greater one.
part of report

proof fn factor_scales(number: Int, factor: Int, scale: Int) {
  require number >= 0, factor > 0, scale > 0, number % factor == 0
  claim (number * scale) % (factor * scale) == 0

  prove number * scale == (number / factor) * (factor * scale)
}
