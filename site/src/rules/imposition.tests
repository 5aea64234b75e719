// A second model of folding, which moves whole piles of paper. A pile is listed from the top.
type Piles = List<List<List<Int>>>

fn flat_sheet(format: Format) -> Piles {
  (front, back, columns) = (layout(format, :front), layout(format, :back), format.columns)
  List.filled_by(format.rows, row => List.filled_by(columns, column => {
    pile: List<Int> = [back[row * columns + column], front[row * columns + columns - 1 - column]]
    pile
  }))
}

fn fold_across(piles: Piles) -> Piles {
  half = piles.size / 2
  List.filled_by(half, row => List.filled_by(piles[0].size, column => {
    piles[half - 1 - row][column].reversed() + piles[half + row][column]
  }))
}

fn fold_sideways(piles: Piles, moves_left_half: Bool) -> Piles {
  piles.map(row => List.filled_by(row.size / 2, column => {
    stays = if moves_left_half { row.size / 2 + column } else { column }
    row[row.size - 1 - stays].reversed() + row[stays]
  }))
}

test "a pile of paper folds into reading order" {
  for format in Format.all {
    var piles = flat_sheet(format)
    if format.pages >= 32 { piles = fold_across(piles) }
    if format.pages >= 16 { piles = fold_sideways(piles, false) }
    if format.pages >= 8 { piles = fold_across(piles) }
    piles = fold_sideways(piles, true)
    expect piles == [[List.filled_by(format.pages, i => i + 1)]]
  }
}

test "the top row of a sixteen-page sheet is upside down" {
  expect List.filled_by(8, slot => is_upside_down(:sixteen, slot))
    == [true, true, true, true, false, false, false, false]
  expect not is_upside_down(:four, 0)
}
