import ./job { Job }
import ./plan { planned }

fn flat(job: Job) -> FlatCover {
  flat_cover(planned(job)) else panic("it has no separate cover")
}

fn sizes(job: Job) -> (Int, Int, Int) { (flat(job).width, flat(job).height, flat(job).spine_panel) }

test "a flat cover is two pages wide, and a glued or sewn one has a spine panel too" {
  expect flat_cover(planned(Job {})) is none
  expect sizes(Job { cover: :card_65 }) == (406_400, 203_200, 0)
  expect sizes(Job { cover: :card_65, binding: :glued }) == (409_660, 203_200, 3260)

  // This is too thick to staple, so glue stands in.
  expect sizes(Job { cover: :card_65, pages: 72 }) == (410_460, 203_200, 4060)
}

test "a cover is printed as many times as it fits with its trim, clear of the gripper" {
  // With its trim this is 16¼ × 8¼ in. Three rows would fit on 25 × 38 in, but for the gripper.
  expect PressSheet.all.map(sheet => flat(Job { cover: :board_12 }).copies_on(sheet))
    == [1, 3, 4, 4, 6]
}

test "three blanks can make a cover too wide for a sheet" {
  job = Job { pages: 584, size: :letter, paper: :matte_100, binding: :sewn, cover: :board_12 }
  longer = Job { ..job, pages: 585 }
  expect (flat(job).width, flat(job).copies_on(:small)) == (476_200, 1)
  expect (flat(longer).width, flat(longer).copies_on(:small)) == (476_500, 0)
}
