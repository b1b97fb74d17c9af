// How the page writes numbers.
import ../motion/horizontal { least_shown }

// Three significant digits, which is as much as any of these results deserves.
pub fn figure(value: F64) -> Text {
  size = value.abs()
  if size < least_shown { return "0" }
  places = (2.0 - (size * 1.0005).log10().floor()).to_int_clamped(0, 6)
  digits = size.to_fixed(places)
  if value < 0.0 { "−{digits}" } else { digits }
}

expect [123.4, 9.996, 0.012_34, -2.5, 4321.0, -1e-9].map(figure)
  == ["123", "10.0", "0.0123", "−2.50", "4321", "0"]

// A number with no zeros on its end, such as a setting or a tick on an axis.
pub fn plain(value: F64) -> Text {
  digits = value.abs().to_fixed(6)
  var short: Str = digits
  while short.strip_suffix("0") is some(rest) { short = rest }
  short = short.strip_suffix(".") else short
  if value < 0.0 and short != "0" { "−{short}" } else { short }
}

expect [100.0, 0.125, -0.5, -0.0, 0.1 + 0.2].map(plain) == ["100", "0.125", "−0.5", "0", "0.3"]

pub fn percent_change(share: F64) -> Text {
  digits = (share.abs() * 100.0).to_fixed(0)
  if digits == "0" { "0%" } else if share < 0.0 { "−{digits}%" } else { "+{digits}%" }
}

expect [-0.254, 0.1, -0.004].map(percent_change) == ["−25%", "+10%", "0%"]
