// The siblings' faces, as Chromium draws them.
import test_tabs { BrowserTab, css, wait }
import ../helpers { open_match, store_match }
import ../rules/moves { short_race }

with test_tabs

fn full_mouths(tab: BrowserTab) -> List<Side> {
  Side.all.filter(side => {
    tab.bounding_box(css(".{side.name} .wobbly"))
      .overlaps(tab.bounding_box(css(".{side.name} .mouth")))
  })
}

test "with reduced motion, the winner's tooth is out of their mouth until the next race" {
  tab = open_match([[]])
  tab.set_reduced_motion(true)
  expect full_mouths(tab) == [:left, :right]
  store_match(tab, [short_race])
  expect tab.is_visible("Juno chewed a toffee, and out it came!") and full_mouths(tab) == [:right]
  tab.reload()
  expect full_mouths(tab) == [:right]
  wait(1s)
  tab.click("Next race")
  expect full_mouths(tab) == [:left, :right]
}
