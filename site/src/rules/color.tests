import ./folio { numbered }
import ./plan { planned }

test "the free pages depend on the binding" {
  job = Job { pages: 64, color_pages: numbered([1]) }
  expect pages_with(planned(job), :free) == numbered([4, 5, 8, 57, 60, 61, 64])
  expect pages_with(planned(Job { ..job, binding: :sewn }), :free)
    == numbered([4, 5, 8, 9, 12, 13, 16])
}

test "a blank is never in color, and never makes its side color" {
  booklet = planned(Job { pages: 14, color_pages: numbered([1, 15, 99]) })
  expect press_sides(booklet).map(side => side.plates) == [4, 1]
  expect pages_with(booklet, :free) == numbered([4, 5, 8, 9, 12, 13, 14])
  expect List.filled_by(16, i => i + 1).filter(position => ink(booklet, position) == :blank)
    == [14, 15]
}

test "a side that has only blanks takes no plate" {
  sides = press_sides(planned(Job { pages: 65, binding: :glued }))
  expect sides[8..].map(side => (side.pages, side.plates)) == [([65, 68], 1), ([66, 67], 0)]
}

// What a reader finds on leafing through the book, worked out from the job alone.
fn leafed_through(job: Job, blank_count: Int) -> List<Text> {
  var names = List.filled_by(job.pages, i => "{i + 1}")
  for i in 0..blank_count {
    letter = "abcdefghijklmnopqrstuvwxyz"[i..i + 1]
    if job.blanks_after is some(page) and page < job.pages {
      names.insert(page + i, "{page}{letter}")
    } else if job.binding == :stapled and job.cover == :basic {
      names.insert(names.size - 1, "{job.pages - 1}{letter}")
    } else {
      names.push("{names.size + 1}")
    }
  }

  if job.cover != :basic {
    for name in ["C2", "C1"] { names.insert(0, name) }
    for name in ["C3", "C4"] { names.push(name) }
  }

  names
}

test "the sides of any job list each of its pages and blanks once" (job: Job) {
  booklet = plan.choose(job) else return
  sides = press_sides(booklet)
  expect booklet.folios(sides.flat_map(side => side.pages).sorted()).map(folio => "{folio}")
    == leafed_through(booklet.job, booklet.blanks().size)
  expect sides.flat_map(side => side.blanks).sorted() == booklet.blanks()
}

test "wherever the blanks go, the book reads in order and color stays with its page" (
  drawn: Job,
  pick: u16,
  picks: List<u16>,
) {
  color_pages = numbered(picks.map(it => Int(it) % drawn.pages + 1))
  for page in [1, Int(pick) % drawn.pages + 1, drawn.pages - 2, drawn.pages - 1, drawn.pages] {
    booklet = plan.choose(Job { ..drawn, color_pages, blanks_after: page }) else return
    sides = press_sides(booklet)
    positions = sides.flat_map(side => side.pages).sorted()
    expect booklet.folios(positions).map(folio => "{folio}")
      == leafed_through(booklet.job, booklet.blanks().size)
    expect booklet.folios(sides.flat_map(side => side.ordered).sorted())
      == folio.in_reading_order(Set.of(color_pages).keys())
  }
}

test "C1 and C4 share the outside of a cover, and C2 and C3 the inside" {
  booklet = planned(Job { pages: 16, cover: :card_65, color_pages: [folio.of_cover(3)] })
  expect press_sides(booklet)[..2]
      .map(side => (booklet.folios(side.pages).map(it => "{it}").join(" "), side.plates))
    == [("C1 C4", 1), ("C2 C3", 4)]
  expect pages_with(booklet, :color) == [folio.of_cover(3)]
  expect pages_with(booklet, :free) == [folio.of_cover(2)]
}
