import test_tabs { css }
import ./visit { click_on, open_stopped, resize }

with test_tabs

test "the sizes that are allowed for the card, the advice and the captions are style.css's" {
  set_time_limit(120s)
  (has_touch, allowed) = each((false, card_height), (true, touch_card_height))
  tab = open_stopped(has_touch: has_touch)
  click_on(tab, "Add a roller")

  // A card that needed more would be cut to just what's allowed.
  spare = F64(allowed) - tab.bounding_box(css(".stage .roller-card")).height
  expect 0.0 < spare < 5.0
  for (width, height) in [(1920, 1000), (1280, 800), (1000, 600), (960, 500), (844, 390)] {
    resize(tab, width, height)
    picture = tab.bounding_box(css("canvas"))
    expect picture.height - tab.bounding_box(css(".hint")).y <= F64(least_lift)
    cell = F32(picture.width) / Layout(F32(picture.width / picture.height)).camera.size.x
    sheets = tab.bounding_boxes(css(".sheet"))
    for at, caption in tab.bounding_boxes(css(".caption")) {
      depth = caption.y + caption.height - (sheets[at].y + sheets[at].height)
      expect depth <= F64(caption_depth(cell))
    }
  }
}
