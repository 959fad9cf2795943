// Reads back what the page shows.
import test_tabs { BrowserTab, css }
import ../rules/network { Clerk, Lane }

// The text of everything that matches, with a bar between one and the next.
pub fn shown(tab: BrowserTab, selector: Str) -> Text { tab.texts(css(selector)).join(" | ") }

// The pipes that are lit, in the order of their senders' desks.
pub fn lit(tab: BrowserTab) -> Text {
  Clerk.all
    .flat_map(clerk => Lane.all.map(lane => css(".pipe.lit.clerk-{clerk.name}.lane-{lane.name}")))
    .filter(pipe => tab.count(pipe) > 0)
    .map(pipe => tab.name_of(pipe))
    .join(" | ")
}

// The results' places and totals, as in "1. Pip 48, 2. Mabel 39".
pub fn final_scores(tab: BrowserTab) -> Text {
  tab.texts(css(".results :is(.who, tbody strong)")).chunks(2).map(row => row.join(" ")).join(", ")
}

// Each row has a place, a clerk, five days' points, merits, total points and today's loops.
pub fn week_table(tab: BrowserTab) -> List<Text> { tab.texts(css(".week-table tbody tr")) }

// How far down the page has been scrolled.
pub fn scrolled(tab: BrowserTab) -> F64 { -tab.bounding_box(css("html")).y }
