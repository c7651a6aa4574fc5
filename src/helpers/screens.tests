// Reading back what a tab shows.
import test_tabs { BrowserTab, css }

// The text of everything that the selector matches, as in "20 m | 40 m".
pub fn shown(tab: BrowserTab, selector: Str) -> Text { tab.texts(css(selector)).join(" | ") }

pub fn listed_halts(tab: BrowserTab) -> List<Text> {
  (times, names) = (tab.texts(css(".halts strong")), tab.texts(css(".halts strong + span")))
  List.filled_by(times.size, row => "{times[row]}: {names[row]}")
}

// Gives each section's tail and front in meters. The 700 m of avenue run from x = 100 to x = 1100.
pub fn drawn(tab: BrowserTab) -> Text {
  List
    .filled_by(tab.count(css(".block")), index => {
      block: Text = ".block:nth-of-type({index + 1})"
      transform = tab.attribute(css(block), "transform") else never
      place = transform.replace("translate(", "").replace(")", "")
      (x, some(y)) = place.cut(' ') else never
      width = tab.attribute(css("{block} .body"), "width") else never
      tail = ((x.to_float() else never) - 100.0) * 0.7
      front = tail + (width.to_float() else never) * 0.7
      "{tail.to_fixed(0)}..{front.to_fixed(0)}{if y == "104" { "" } else { " aside" }}"
    })
    .join(", ")
}

// What the drawing's key says of each section.
pub fn places(tab: BrowserTab) -> Text { shown(tab, ".key small") }
