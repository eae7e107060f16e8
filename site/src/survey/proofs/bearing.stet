// A label comes apart at its marks, since no digit is one of them.
part of bearing

proof fn label_reads_back(degrees: Int, minutes: Int, seconds: Int, rest: [u8]) {
  require 0 <= degrees <= 90, 0 <= minutes < 60, 0 <= seconds < 60

  spec after_minutes = zero_padded(seconds, 2) + rest + "\"".bytes
  spec after_degrees = zero_padded(minutes, 2) + "'".bytes + after_minutes
  spec label = signed_decimal(degrees) + "°".bytes + after_degrees
  claim if ten_thousandths(rest) is some(fraction) {
    ticks_in_label(label) == (degrees * 3600 + minutes * 60 + seconds) * 10_000 + fraction
  }

  prove after_degrees.cut('\'') == (zero_padded(minutes, 2), some(after_minutes))
  prove after_minutes.strip_suffix("\"") == zero_padded(seconds, 2) + rest
}
