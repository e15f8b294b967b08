import test_tabs { BrowserTab, css }
import ./test_helpers/entering { cell_field, edit_cell }
import ./test_helpers/opening { open_editor }

with test_tabs

// A first change takes away both the offer to bring a table back and the table's notice.
type Above = nothing | offer | notice

// How far down the page they are, however it's scrolled.
fn place_of_grids(tab: BrowserTab) -> F64 {
  tab.bounding_box(css(".grids")).y - tab.bounding_box(css("html")).y
}

test "a double click that also finishes the first change opens the cell that it began on" {
  (tab, above) = (open_editor(), each(Above.nothing, :offer, :notice))
  tab.resize(each(360, 390, 800, 1280), 800)
  match above {
    :nothing => {}
    :offer => {
      edit_cell(tab, css("[data-figure=seats]", text: "180"), "150")
      tab.click("Restore the original")
    }
    :notice => tab.store(:local, "aircraft", "[1, 2")
  }

  place = place_of_grids(tab)
  tab.double_click(css("[data-figure=tanks]"))
  tab.type(cell_field, "16000")
  tab.double_click(css("[data-figure=empty]"))
  expect tab.value(cell_field) == "41,000"
  expect (place_of_grids(tab) - place).abs() < 0.1
}
