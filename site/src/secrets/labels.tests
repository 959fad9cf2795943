// What a page says apart from its text: tooltips, and labels, descriptions and states for screen
// readers. A test lists all that there should be, so one that's added anywhere makes it fail.
import test_tabs { BrowserTab, css }

// `place` is a selector for one element.
pub data Label { place: Text, attribute: Text, text: Text }

pub fn label(place: Str, attribute: Str, text: Str) -> Label { Label { place, attribute, text } }

// A tooltip, which a screen reader is told too.
pub fn tip(place: Str, text: Str) -> List<Label> {
  [label(place, "data-tip", text), label(place, "aria-label", text)]
}

const plain_attributes = "abbr alt data-tip data-tip-keys href label placeholder title value"

// These are all that WAI-ARIA 1.3 has, but for `hidden`, `live` and `controls`, which say nothing.
const aria_attributes = """
  activedescendant atomic autocomplete braillelabel brailleroledescription busy checked colcount
  colindex colindextext colspan current describedby description details disabled errormessage
  expanded flowto haspopup invalid keyshortcuts label labelledby level modal multiline
  multiselectable orientation owns placeholder posinset pressed readonly relevant required
  roledescription rowcount rowindex rowindextext rowspan selected setsize sort valuemax valuemin
  valuenow valuetext
  """

// The page has each of these, and no others.
pub fn expect_labels(tab: BrowserTab, labels: [Label]) {
  for Label { place, attribute, text } in labels {
    expect (place, tab.attribute(css(place), attribute)) == (place, some(text))
  }

  attributes = plain_attributes.words().list().map(name => "{name}")
    + aria_attributes.words().list().map(name => "aria-{name}")
  unlisted = attributes.map(attribute => {
    places = labels.filter(it => it.attribute == attribute).map(it => it.place)
    if places.is_empty() { "[{attribute}]" } else { "[{attribute}]:not({places.join(", ")})" }
  })

  // One question is much quicker than sixty, so they're only asked apart to say which it was.
  if tab.count(css(unlisted.join(", "))) > 0 {
    expect unlisted.filter(selector => tab.count(css(selector)) > 0) == []
  }
}
