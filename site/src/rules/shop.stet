// What the shop stocks, and what it charges. Lengths are in micrometers, and prices in cents.
import ./book { Assembly }
import ./folding { Format }

pub const inch = 25_400

// The knife takes this much off each open edge of a page.
pub const trim = inch / 8

// The press holds a sheet by this much of its long edge, and can't print there.
pub const gripper = inch * 3 / 8

pub table PageSize | label: Str            | width: Int | height: Int {
  pocket           | "Pocket, 4¼ × 5½ in"  | 107_950    | 139_700
  digest           | "Digest, 5½ × 8½ in"  | 139_700    | 215_900
  trade            | "Trade, 6 × 9 in"     | 152_400    | 228_600
  square           | "Square, 8 × 8 in"    | 203_200    | 203_200
  landscape        | "Landscape, 9 × 6 in" | 228_600    | 152_400
  letter           | "Letter, 8½ × 11 in"  | 215_900    | 279_400
  a5               | "A5, 148 × 210 mm"    | 148_000    | 210_000
  a4               | "A4, 210 × 297 mm"    | 210_000    | 297_000
}

pub fn PageSize.shape(self) -> F64 { F64(@width) / F64(@height) }

// The caliper is the thickness of one leaf. Heavy paper cracks if it's folded past its `largest`.
pub table Paper | label: Str       | caliper: Int | largest: Format | per_square_meter: Int {
  uncoated_50   | "50 lb uncoated" | 95           | :thirty_two     | 14
  uncoated_70   | "70 lb uncoated" | 130          | :sixteen        | 20
  gloss_60      | "60 lb gloss"    | 75           | :thirty_two     | 17
  gloss_80      | "80 lb gloss"    | 100          | :sixteen        | 23
  matte_100     | "100 lb matte"   | 150          | :sixteen        | 30
  card_65       | "65 lb card"     | 230          | :eight          | 38
}

// The basic cover has no paper of its own to count. It's a stapled book's outside pages, and is
// part of the price of any other binding.
pub table Cover | label: Str          | caliper: Int | per_square_meter: Int {
  basic         | "Basic"             | 0            | 0
  gloss_80      | "80 lb gloss cover" | 200          | 42
  card_65       | "65 lb card"        | 230          | 38
  board_12      | "12 pt board"       | 300          | 55
}

pub fn Cover.is_separate(self) -> Bool { self != :basic }

// Each ink on a side takes one plate, whose price includes making the press ready, and one pass.
pub table PressSheet | label: Str | short: Int | long: Int | per_plate: Int
    | per_thousand_passes: Int {
  small    | "13 × 19 in" | 13 * inch | 19 * inch | 1800 | 600
  half     | "19 × 25 in" | 19 * inch | 25 * inch | 3000 | 900
  standard | "23 × 35 in" | 23 * inch | 35 * inch | 4500 | 1200
  large    | "25 × 38 in" | 25 * inch | 38 * inch | 5000 | 1300
  full     | "28 × 40 in" | 28 * inch | 40 * inch | 5500 | 1400
}

// These sheets are spoiled while the press and the folder are set up for each signature.
pub const spoiled_sheets = 150

// Folding is charged for each signature, and for a separate cover.
pub const folder_setup = 2000
pub const folding_per_copy = 1

// `grind` is what's ground off the folds, so that glue reaches every leaf. A binding costs its
// `setup` once, and its `per_copy` for each book.
pub table Binding | label: Str | assembly: Assembly | thinnest: Int | thickest: Int | grind: Int
    | setup: Int | per_copy: Int {
  stapled | "Stapled" | :nested   | 0    | 4000   | 0        | 4000   | 6
  glued   | "Glued"   | :gathered | 2500 | 40_000 | inch / 8 | 32_000 | 45
  sewn    | "Sewn"    | :gathered | 3000 | 60_000 | 0        | 42_000 | 95
}

// This much of the rates for gluing and sewing pays for the basic cover.
pub const basic_cover_setup = 20_000
pub const basic_cover_per_copy = 10

// Whether a block lies on the sheet and clear of the gripper, either way around.
pub spec fn PressSheet.has_room_for(self, width: Int, height: Int) -> Bool {
  (width <= @long and gripper + height <= @short) or (height <= @long and gripper + width <= @short)
}

// The same for a block of untrimmed signatures.
spec fn PressSheet.has_room(
  self,
  across: Int,
  down: Int,
  format: Format,
  size: PageSize,
  binding: Binding,
) -> Bool {
  width = across * (format.columns * (binding.grind + size.width + trim))
  height = down * (format.rows * (trim + size.height + trim))
  @has_room_for(width, height)
}

pub fn PressSheet.holds(self, format: Format, size: PageSize, binding: Binding) -> Bool {
  claim result == @has_room(1, 1, format, size, binding)

  (width, height) = flat_size(format, size, binding)
  max(width, height) <= @long and min(width, height) <= @short - gripper
}

// How many pieces of this size fit, if they all lie the same way around.
pub fn PressSheet.times_up(self, width: Int, height: Int) -> Int {
  require width > 0 and height > 0
  claim result >= 0 and (result >= 1) == @has_room_for(width, height)
  claim result == 0 or any across: Size {
    any down: Size {
      @has_room_for(across * width, down * height) and across * down == result
    }
  }

  claim every across: Size {
    every down: Size {
      if @has_room_for(across * width, down * height) { across * down <= result }
    }
  }

  printable = @short - gripper
  upright = (@long / width, printable / height)
  turned = (printable / width, @long / height)
  prove @has_room_for(upright.0 * width, upright.1 * height)
  prove @has_room_for(turned.0 * width, turned.1 * height)
  max(upright.0 * upright.1, turned.0 * turned.1)
}

// How many copies of a signature fit.
pub fn PressSheet.copies_of(self, format: Format, size: PageSize, binding: Binding) -> Int {
  claim (result >= 1) == @holds(format, size, binding)

  // That many fit on the sheet, in rows and columns.
  claim result == 0 or any across: Size {
    any down: Size {
      @has_room(across, down, format, size, binding) and across * down == result
    }
  }

  // No paper is wasted: there are no rows and columns that would fit more.
  claim every across: Size {
    every down: Size {
      if @has_room(across, down, format, size, binding) { across * down <= result }
    }
  }

  (width, height) = flat_size(format, size, binding)
  @times_up(width, height)
}

// The width and height of a signature before it's folded and trimmed.
fn flat_size(format: Format, size: PageSize, binding: Binding) -> (Int, Int) {
  (format.columns * (size.width + trim + binding.grind), format.rows * (size.height + 2 * trim))
}

// The largest signature that fits. Every size that the shop offers fits on every sheet.
pub fn PressSheet.capacity(self, size: PageSize, binding: Binding) -> Format {
  claim every format: Format {
    @holds(format, size, binding) == (format.pages <= result.pages)
  }

  Format.all.last_where(format => @holds(format, size, binding)) else :four
}
