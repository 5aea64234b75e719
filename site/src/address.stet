// The job is kept in the page's address, so it outlasts a reload and can be sent to a customer.
import router
import ./rules/job { Copies, Job, Leftovers, PageCount, PageNumber, Placement }
import ./rules/page_ranges
import ./rules/shop { Binding, Cover, PageSize, Paper, PressSheet }

pub fn write(job: Job) {
  color = page_ranges.write(job.color_pages).replace("–", "-").replace(" ", "")
  router.replace(
    "?name={job.name}&pages={job.pages}&copies={job.copies}&color={color}&blanks_after={job.blanks_after_text()}&size={job.size.name}&paper={job.paper.name}&cover={job.cover.name}&sheet={job.sheet.name}&binding={job.binding.name}&leftovers={job.leftovers.name}&placement={job.placement.name}"
  )
}

pub fn read() -> Job? {
  // A link from before the blanks could be moved doesn't mention them.
  blanks_after = (router.query("blanks_after") else "").trim()

  Job {
    name: try router.query("name"),
    pages: try PageCount.of(try router.query("pages")?.to_int()),
    copies: try Copies.of(try router.query("copies")?.to_int()),
    color_pages: page_ranges.read(try router.query("color")) catch _ { return none },
    blanks_after: if blanks_after.is_empty() {
      none
    } else {
      some(try PageNumber.of(try blanks_after.to_int()))
    },
    size: try PageSize.from_name(try router.query("size")),
    paper: try Paper.from_name(try router.query("paper")),
    // A link from before there was a choice of cover names none.
    cover: try Cover.from_name(router.query("cover") else Cover.basic.name),
    sheet: try PressSheet.from_name(try router.query("sheet")),
    binding: try Binding.from_name(try router.query("binding")),
    leftovers: try Leftovers.from_name(try router.query("leftovers")),
    placement: try Placement.from_name(try router.query("placement")),
  }
}

const parts: List<Text> = [
  "name", "pages", "copies", "color", "blanks_after", "size", "paper", "cover", "sheet", "binding",
  "leftovers", "placement",
]

// Whether the address has some of a job, but not one that can be read.
pub fn is_damaged() -> Bool {
  parts.any(part => router.query(part) is not none) and read() is none
}
