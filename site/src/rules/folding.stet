// What a folding machine does to a sheet of paper. Nothing here knows about page numbers, so this
// is the model against which the layouts in imposition.stet are proved.

// A sheet's format is how often it's folded. The columns and rows are the pages on one side.
pub table Format | pages: Int | columns: Int | rows: Int | fold_count: Int {
  four           | 4          | 2            | 1         | 1
  eight          | 8          | 2            | 2         | 2
  sixteen        | 16         | 4            | 2         | 3
  thirty_two     | 32         | 4            | 4         | 4
}

pub fn Format.pages_per_side(self) -> Int { @pages / 2 }

// A leaf is what a reader turns, with a page on each face.
pub fn Format.leaves(self) -> Int { @pages / 2 }

// The front is the side that ends up on the outside.
pub table Side | label: Str {
  front        | "Front"
  back         | "Back"
}

pub table Fold    | label: Str {
  top_down        | "Fold the top down"
  right_over_left | "Fold right over left"
  left_over_right | "Fold left over right"
}

// Each fold is at right angles to the one before it, and the last one makes the spine.
pub fn Format.fold(self, step: Int) -> Fold {
  match @fold_count - step {
    1 => :left_over_right
    3 => :right_over_left
    else => :top_down
  }
}

// Where a printed page is, as seen from above the table. `depth` is how many pages lie over it.
pub data Place { column: Int, row: Int, depth: Int, is_turned_around: Bool = false }

// The shape of a partly folded sheet, in pages.
pub data Packet { columns: Int, rows: Int, depth: Int }

pub fn Format.packet_after(self, folds: Int) -> Packet {
  var packet = Packet { columns: @columns, rows: @rows, depth: 2 }
  for step in 0..folds {
    if @fold(step) == :top_down { packet.rows /= 2 } else { packet.columns /= 2 }
    packet.depth *= 2
  }

  packet
}

// Follows one page through the first `folds` folds. A side's slots are counted row by row, as seen
// by someone who faces that side. The sheet starts with its front on the table.
pub fn Format.follow(self, side: Side, slot: Int, folds: Int) -> Place {
  require 0 <= slot < @pages_per_side() and 0 <= folds <= @fold_count
  claim never panics

  (column, row) = (slot % @columns, slot / @columns)
  var place = match side {
    :back => Place { column, row, depth: 0 }
    :front => Place { column: @columns - 1 - column, row, depth: 1 }
  }

  for step in 0..folds { place = place.after(@fold(step), @packet_after(step)) }

  place
}

// The half that moves lands upside down on the half that stays.
fn Place.after(self, fold: Fold, packet: Packet) -> Place {
  (middle_column, middle_row) = (packet.columns / 2, packet.rows / 2)
  moved = Place { ..self, depth: packet.depth - 1 - @depth }
  covered = Place { ..self, depth: packet.depth + @depth }

  match fold {
    :top_down if @row < middle_row => Place {
      ..moved,
      row: middle_row - 1 - @row,
      is_turned_around: not @is_turned_around,
    }
    :top_down => Place { ..covered, row: @row - middle_row }
    :left_over_right if @column < middle_column => Place {
      ..moved,
      column: middle_column - 1 - @column,
    }
    :left_over_right => Place { ..covered, column: @column - middle_column }
    :right_over_left if @column >= middle_column => Place {
      ..moved,
      column: packet.columns - 1 - @column,
    }
    :right_over_left => covered
  }
}
