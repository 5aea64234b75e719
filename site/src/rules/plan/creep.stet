// Folded leaves push those inside them away from the spine.
part of plan

// How far a page is pushed out from the spine, which is a leaf's thickness for each leaf that's
// folded around it, a stapled cover's too.
pub fn Plan.creep(self, position: Int) -> Int {
  require @has_position(position)
  claim match @book.find(position) {
    some(found) => result == @book.leaves_around(found) * @job.paper.caliper + @job.nested_cover()
    none => result == 0
  }

  claim never panics

  proof @is_small()
  if @is_cover(position) { return 0 }
  spot = @book.find(position) else panic("the page isn't in the book")
  signature = @book.signatures[spot.sheet]
  (first, last) = match @book.assembly {
    :nested => (1, @book.page_count)
    :gathered => (signature.first, signature.first + signature.format.pages - 1)
  }

  proof imposition.folds_into_order(signature.format, spot.side, spot.slot)
  proof book.nests_from_the_covers(@book, spot)
  prove min(position - first, last - position) / 2 == @book.leaves_around(spot)
  min(position - first, last - position) / 2 * @job.paper.caliper + @job.nested_cover()
}

// No page creeps further than this, and some page creeps this far.
pub fn Plan.worst_creep(self) -> Int {
  claim every position in 1..=@book.page_count { @creep(position) <= result }
  claim any position in 1..=@book.page_count { @creep(position) == result }
  claim never panics

  proof @is_small()
  prove every position in 1..=@book.page_count {
    @book.find(position) is some(spot)
      and @creep(position) <= @creep(@book.signatures[spot.sheet].resume)
  } by {
    @center_creeps_most(position)
  }

  @book.signatures.map(signature => @creep(signature.resume)).max() else panic("the book is empty")
}

proof fn Plan.center_creeps_most(self, position: Int) {
  require 1 <= position <= @book.page_count
  claim @book.find(position) is some(spot)
    and @creep(position) <= @creep(@book.signatures[spot.sheet].resume)

  found = @book.find(position) else return
  signature = @book.signatures[found.sheet]
  (side, slot) = imposition.slot_of(signature.format, signature.format.pages_per_side())
  center = Spot { sheet: found.sheet, side, slot }
  prove @book.has_spot(center) and @book.page_at(center) == signature.resume
  imposition.folds_into_order(signature.format, side, slot)

  // A signature's second half begins at its center, which all its other leaves are folded around.
  prove @book.leaves_around(found) <= @book.leaves_around(center)
}
