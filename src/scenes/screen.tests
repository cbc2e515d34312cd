// Filling in the page, and reading it back.
import test_tabs { BoundingBox, BrowserTab, css }

pub fn sign_in_by_form(tab: BrowserTab, name: Str, password: Str) {
  tab.type("Email", "{name}@example.com")
  tab.type("Password", password)
  tab.click("Sign in")
}

pub fn type_setting(tab: BrowserTab, temperature: Str, pressure: Str) {
  tab.type("Temperature (°C)", temperature)
  tab.type("Pressure (MPa)", pressure)
}

// What's in one column of the table that's showing, or of the one that `table` selects. The first
// is 1.
pub fn column(tab: BrowserTab, number: Int, table: Str = "") -> List<Text> {
  tab.texts(css("{table} tbody td:nth-child({number})"))
}

// A mold's run status: its word, its setting and any cause.
pub fn shown_status(tab: BrowserTab, within: Str = "main") -> List<Text> {
  tab.texts(css("{within} .run-status :is(strong, .unbroken, .cause)"))
}

// ## Charts

// Where an element of the chart is drawn. In the triangle's chart, (220, 80) is at 380 across and
// 224 down, and each degree or megapascal is 8 long.
pub fn place_of(tab: BrowserTab, target: Str) -> Text { tab.attribute(target, "transform") else "" }

pub fn drawn_outline(tab: BrowserTab) -> Text {
  tab.attribute(css(".chart .outline"), "points") else ""
}

pub fn are_apart(boxes: [BoundingBox]) -> Bool {
  for i, box in boxes {
    if boxes[..i].any(earlier => earlier.overlaps(box)) { return false }
  }

  true
}

pub fn words_fit_their_card(tab: BrowserTab) -> Bool {
  card = tab.bounding_box(css("figure.card"))
  tab.bounding_boxes(css(".chart text"))
    .all(box => box.x >= card.x and box.x + box.width <= card.x + card.width and box.y >= card.y)
}
