// A signature is one printed sheet, which is folded into a section of the book.
import ./folding { Format, Side }
import ./imposition

// `first` and `resume` are the pages that begin its two halves. In a stapled book, the signatures
// that are tucked inside this one come between those halves.
pub data Signature { format: Format, first: Int, resume: Int }

pub fn Signature.page_at_rank(self, rank: Int) -> Int {
  half = @format.pages_per_side()
  if rank < half { @first + rank } else { @resume + rank - half }
}

pub fn Signature.page_in(self, side: Side, slot: Int) -> Int {
  @page_at_rank(imposition.rank(@format, side, slot))
}

// The pages on one side, row by row.
pub fn Signature.pages_on(self, side: Side) -> List<Int> {
  claim result.size == @format.pages_per_side()
  claim every slot, page in result { page == @page_in(side, slot) }

  List.filled_by(@format.pages_per_side(), slot => @page_in(side, slot))
}

// All of its pages, in reading order.
pub fn Signature.pages(self) -> List<Int> {
  List.filled_by(@format.pages, rank => @page_at_rank(rank))
}

pub fn Signature.rank_of(self, page: Int) -> Int? {
  half = @format.pages_per_side()
  if @first <= page < @first + half { return page - @first }
  if @resume <= page < @resume + half { return page - @resume + half }
  none
}
