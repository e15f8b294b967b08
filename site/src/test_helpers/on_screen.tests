// Reads figures back from the page. The answers that the page tests expect come from
// model.tests. The page rounds all fuel up, so it may differ from those by a few kilograms.
import test_tabs { BrowserTab, css }
import ../flight { Flight }
import ../model { worked }

// The seats in each direction.
pub fn seats(tab: BrowserTab) -> List<Text> { tab.texts(css(".seats")) }

// The seats on the way out, as the route study gives them. It leaves the tab on that screen.
pub fn seats_out(tab: BrowserTab) -> Text? {
  tab.click("Route study")
  tab.texts(css("[data-leg=home] .seats")).first()?.cut(' ').0
}

// The kilograms of cargo in each direction.
pub fn cargo(tab: BrowserTab) -> List<Text> { tab.texts(css(".cargo b")) }

// What the model says that `seats` should show for one of the Sarus's flights.
pub fn worked_seats(flight: Flight) -> Text { "{worked(flight).passengers} of 180 seats" }

// Each direction's load, from the summary that stays in view.
pub fn effect(tab: BrowserTab) -> List<Text> { tab.texts(css(".effect span")) }

pub fn verdicts(tab: BrowserTab) -> List<Text> { tab.texts(css(".verdict h3")) }

pub fn warnings(tab: BrowserTab) -> List<Text> { tab.texts(css(".no-estimate li")) }

// The notices of saves that couldn't be read, from the top.
pub fn notices(tab: BrowserTab) -> List<Text> { tab.texts(css(".unread p")) }

// The headings over Season's list.
pub fn headings(tab: BrowserTab) -> List<Text> { tab.texts(css(".headings li")) }

// Why Season has no figures.
pub fn reasons(tab: BrowserTab) -> List<Text> { tab.texts(css(".no-figures .reason")) }

// What's to sell in one direction, such as "DEL → TRV", for all days and then for each month.
pub fn sales(tab: BrowserTab, direction: Str) -> List<Text> {
  tab.texts(css(".sale[data-direction='{direction}']")).map(text => text.words().list().join(" "))
}

pub fn has_figures(tab: BrowserTab) -> Bool { tab.count(css("[data-direction]")) > 0 }

// Each day's load in one direction, as far as the table's page goes.
pub fn loads(tab: BrowserTab, direction: Str) -> List<Text> {
  tab.texts(css(".load[data-direction='{direction}'] p"))
}

// Whether the texts begin with these numbers, give or take the rounding.
pub fn are_near(texts: [Text], expected: [Int], within: Int = 10) -> Bool {
  texts.size == expected.size
    and List
      .filled_by(texts.size, i => i)
      .all(i => (first_number(texts[i]) - expected[i]).abs() <= within)
}

pub fn first_number(text: Str) -> Int {
  text.cut(' ').0.replace(",", "").replace("−", "-").to_int() else panic("“{text}” isn't a number")
}
