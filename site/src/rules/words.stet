// How figures and sheets are written for people.
import ./folding { Side }
import ./plan { cover_sheet }
import ./shop { inch }

pub fn dollars(cents: Int) -> Text { "${(cents / 100).with_commas()}.{(cents % 100).zero_pad(2)}" }

// This keeps every digit, so that a book that's just past a limit never seems to be at it.
pub fn millimeters(micrometers: Int) -> Text {
  var decimals = (micrometers % 1000).zero_pad(3)
  while decimals.size > 1 and decimals.ends_with("0") { decimals.truncate(decimals.size - 1) }
  "{micrometers / 1000}.{decimals} mm"
}

pub fn width_by_height(width: Int, height: Int) -> Text {
  "{millimeters(width).replace(" mm", "")} × {millimeters(height)}"
}

pub fn inches(micrometers: Int) -> Text { "{(F64(micrometers) / F64(inch)).to_fixed(3)} in" }

pub fn sheet_name(sheet: Int) -> Text {
  if sheet == cover_sheet { "Cover" } else { "Sheet {sheet + 1}" }
}

pub fn side_name(sheet: Int, side: Side) -> Text {
  if sheet != cover_sheet { side.label } else if side == :front { "Outside" } else { "Inside" }
}

expect dollars(123_405) == "$1,234.05" and dollars(7) == "$0.07"
expect [0, 2800, 4050, 75].map(millimeters) == ["0.0 mm", "2.8 mm", "4.05 mm", "0.075 mm"]
expect inches(2800) == "0.110 in"
expect width_by_height(409_660, 203_200) == "409.66 × 203.2 mm"
