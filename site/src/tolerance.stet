// How far the end may miss the start, and the boundary still count as closed.
import json { Json }

pub table Tolerance | micrometers: Int | label: Str {
  hundredth_foot    | 3_048            | "0.01 ft"
  twentieth_foot    | 15_240           | "0.05 ft"
  tenth_foot        | 30_480           | "0.1 ft"
  half_foot         | 152_400          | "0.5 ft"
  one_foot          | 304_800          | "1 ft"
  five_feet         | 1_524_000        | "5 ft"
  one_centimeter    | 10_000           | "0.01 m"
  three_centimeters | 30_000           | "0.03 m"
  ten_centimeters   | 100_000          | "0.1 m"
  one_meter         | 1_000_000        | "1 m"
}

pub Tolerance is Json

test "each tolerance is as long as its label says" {
  choice = each(Tolerance.all)
  (amount, unit) = choice.label.cut(' ')
  micrometers = (amount.to_float() else 0.0) * (if unit == "m" { 1e6 } else { 304_800.0 })
  expect micrometers.is_near(F64(choice.micrometers), 0.01)
}
