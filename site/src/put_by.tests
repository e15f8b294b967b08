import test_tabs { css, open_tab }
import ./editing { seats_out, set_figure }

with test_tabs

const restore = "Restore the original"
const bring_back = "Bring back my table"

test "a table that was restored over can be brought back after a reload" {
  tab = open_tab("/")
  tab.click("Aircraft table")
  expect not tab.is_visible(bring_back)
  set_figure(tab, :bags, "25")
  tab.click(css(".runway b", text: "63,800"))
  tab.click("Remove the 50 °C row")
  tab.click(restore)
  tab.reload()
  expect seats_out(tab) == "155"
  tab.click("Aircraft table")
  tab.click(bring_back)
  expect tab.texts(css(".runway tbody tr")).last() == "45 66,800 61,600 56,000"
  expect seats_out(tab) == "147"
  tab.click("Aircraft table")
  tab.click("Undo")
  expect tab.is_visible(bring_back) and seats_out(tab) == "155"
}

test "a later Restore replaces the table that's put by" {
  tab = open_tab("/")
  set_figure(tab, :bags, "25")
  tab.click(restore)
  set_figure(tab, :bags, "30")
  expect not tab.is_visible(bring_back)
  tab.click(restore)
  tab.reload()
  tab.click("Aircraft table")
  tab.click(bring_back)
  expect tab.texts(css("[data-figure=bags]")) == ["30"] and seats_out(tab) == "140"
}

test "if the browser can't keep her table, Restore changes nothing and says why" {
  tab = open_tab("/")
  set_figure(tab, :bags, "25")
  tab.set_storage_full(true)
  tab.click(restore)
  expect tab.has_text(css("body"), "couldn't keep your table") and seats_out(tab) == "147"
  tab.reload()
  expect seats_out(tab) == "147"
}
