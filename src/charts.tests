// How the charts look, measured in a real browser.
import test_tabs { BoundingBox, BrowserTab, css }
import server/scenarios
import ../share/setting { Setting }
import ./main { play }
import ./requests { open_plant }

fn are_apart(boxes: [BoundingBox]) -> Bool {
  for i, box in boxes {
    if boxes[..i].any(earlier => earlier.overlaps(box)) { return false }
  }

  true
}

fn words_fit_their_card(tab: BrowserTab) -> Bool {
  card = tab.bounding_box(css("figure.card"))
  tab.bounding_boxes(css(".chart text"))
    .all(box => box.x >= card.x and box.x + box.width <= card.x + card.width and box.y >= card.y)
}

test "a chart's words can be read on any screen" with scenarios, test_tabs {
  set_time_limit(2m)
  play(() => {
    plant = open_plant()

    // The second has its ticks nearly as close as they get.
    tab = plant.tom.open_tab("/requests/{plant.ask(Setting(220, each(80, 125)))}")
    for width in [320, 360, 375, 390, 480, 600, 667, 844, 970, 1280] {
      tab.resize(width, 800)

      // A line of 12-pixel type is about this tall.
      expect tab.bounding_boxes(css(".chart text")).all(box => box.height >= 13.0)
      expect are_apart(tab.bounding_boxes(css(".axes text"))) and words_fit_their_card(tab)
    }
  })
}
