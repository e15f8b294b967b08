// The original table and the starting route never stand in for hers without a notice.
import json
import test_tabs { BrowserTab, css, open_blank_tab, open_tab }
import ./route { Route }
import ./sheet { Sheet, sarus }
import ./test_helpers/entering { set_figure }
import ./test_helpers/on_screen { notices, seats_out, warnings }

with test_tabs

const table_notice = "Your saved aircraft table couldn't be read, so this is the original."
const route_notice = "Your saved route couldn't be read, so this is the starting one."

table Save | notice: Str {
  aircraft | table_notice
  route    | route_notice
}

fn hers(save: Save) -> Text {
  match save {
    :aircraft => json.encode(Sheet { ..sarus, bags: 25 })
    :route => json.encode(Route.between(:delhi, :mumbai, 15))
  }
}

fn carry_on(tab: BrowserTab, save: Save) {
  tab.click(css(".unread[data-save={save.name}] button", text: "Carry on"))
}

fn open_with_both_damaged(has_touch: Bool = false) -> BrowserTab {
  tab = open_blank_tab()
  if has_touch { tab.add_touch_screen() }
  for save in Save.all { tab.store(:local, save.name, "[1, 2") }
  tab.visit("/")
  tab
}

test "a damaged table has a notice on all three screens, until she carries on" {
  tab = open_tab("/")
  expect notices(tab) == []
  set_figure(tab, :bags, "25")
  saved = tab.stored(:local, "aircraft") else panic("the table wasn't saved")
  tab.store(:local, "aircraft", saved[..saved.size - 9])
  tab.reload()
  expect seats_out(tab) == "155" and notices(tab) == [table_notice]
  for screen in ["Season", "Aircraft table"] {
    tab.click(screen)
    expect notices(tab) == [table_notice]
  }

  tab.type("Wind on the way out", "-30")
  tab.reload()
  expect notices(tab) == [table_notice]
  tab.click("Carry on")
  expect notices(tab) == []
  tab.reload()
  expect notices(tab) == []
}

test "changing the table ends its notice, and leaves the route's" {
  tab = open_with_both_damaged()
  expect notices(tab) == [table_notice, route_notice]
  set_figure(tab, :bags, "30")
  expect seats_out(tab) == "140" and notices(tab) == [route_notice]
}

type Damage = cut_short | emptied | null | other_shape | part_missing | impossible_value

fn damaged(text: Str, damage: Damage) -> Text {
  match damage {
    :cut_short => text[..text.size - 1]
    :emptied => ""
    :null => "null"
    :other_shape => "[{text}]"
    :part_missing => text.replace(`"bags"`, `"bag"`).replace(`"wind"`, `"win"`)
    :impossible_value => text.replace("41000", "41000000").replace("mumbai", "atlantis")
  }
}

test "however a save is damaged, it gets its own notice and no other" {
  set_time_limit(2m)
  (tab, save) = (open_blank_tab(), each(Save.aircraft, :route))
  for other in Save.all { tab.store(:local, other.name, hers(other)) }
  tab.visit("/")
  expect notices(tab) == []
  for damage in Damage.all {
    tab.store(:local, save.name, damaged(hers(save), damage))
    tab.reload()
    expect notices(tab) == [save.notice]
  }
}

test "a table that contradicts itself has its faults listed, and no notice" {
  tab = open_tab("/")
  tab.store(:local, "aircraft", json.encode(Sheet { ..sarus, reserve_minutes: 0 }))
  tab.reload()
  expect warnings(tab) == ["“Final reserve” has to be from 30 to 120 min."] and notices(tab) == []
}

// What she might do while both notices show, and the one that it ends.
table Act            | ends: Save? {
  accept_table       | :aircraft
  change_figure      | :aircraft
  remove_row         | :aircraft
  change_and_undo    | :aircraft
  accept_route       | :route
  type_wind          | :route
  turn_round         | :route
  tap_diagram        | :route
  retype_same_figure | none
  mistype_figure     | none
  same_example       | none
  same_temperature   | none
  scroll_diagram     | none
}

fn perform(tab: BrowserTab, act: Act) {
  match act {
    :accept_table => carry_on(tab, :aircraft)
    :change_figure => set_figure(tab, :seats, "150")
    :remove_row => {
      tab.click("Aircraft table")
      tab.click("Remove the 0 °C row")
    }
    :change_and_undo => {
      set_figure(tab, :seats, "150")
      tab.click("Undo")
    }
    :accept_route => carry_on(tab, :route)
    :type_wind => tab.type("Wind on the way out", "10")
    :turn_round => tab.click("Turn round")
    :tap_diagram => tab.tap(css(".plot"))
    :retype_same_figure => set_figure(tab, :bags, "20")
    :mistype_figure => set_figure(tab, :bags, "lots")
    :same_example => tab.click("Delhi heat")
    :same_temperature => tab.click(css("[data-leg=home] .bar[data-tip^='44 °C']"))
    :scroll_diagram => {
      tab.finger_down(css(".plot"), 200.0, 200.0)
      tab.finger_move(css(".plot"), 200.0, 100.0)
      tab.finger_up()
    }
  }
}

test "a notice ends just when she changes or accepts what it names, here and in a new tab" {
  set_time_limit(2m)
  act = Act.all[each(0..Act.all.size)]
  tab = open_with_both_damaged(has_touch: act is :tap_diagram | :scroll_diagram)
  perform(tab, act)
  left = Save.all.filter(save => act.ends != save).map(save => "{save.notice}")
  expect notices(tab) == left and notices(open_tab("/")) == left
}

test "she can carry on while the browser's storage is full" {
  (tab, save) = (open_with_both_damaged(), each(Save.aircraft, :route))
  tab.set_storage_full(true)
  carry_on(tab, save)
  expect notices(tab).size == 1 and not notices(tab).has(save.notice)
  tab.reload()
  expect notices(tab).size == 1 and not notices(tab).has(save.notice)
}

test "carrying on doesn't erase what another tab has saved meanwhile" {
  (tab, save) = (open_with_both_damaged(), each(Save.aircraft, :route))
  tab.store(:local, save.name, hers(save), is_heard: false)
  carry_on(tab, save)
  expect tab.stored(:local, save.name) == hers(save) and not notices(tab).has(save.notice)
}

test "a notice never calls her own table the original" {
  tab = open_tab("/")
  set_figure(tab, :bags, "25")
  tab.store(:local, "aircraft", "[1, 2")
  expect seats_out(tab) == "147" and notices(tab) == []
  tab.reload()
  expect seats_out(tab) == "155" and notices(tab) == [table_notice]

  // This change can't be saved, so the damaged text is still there.
  tab.set_storage_full(true)
  set_figure(tab, :bags, "30")
  expect seats_out(tab) == "140" and notices(tab) == []
  tab.reload()
  expect seats_out(tab) == "155" and notices(tab) == [table_notice]
}

test "a double click on one notice doesn't end the one that moves up into its place" {
  tab = open_with_both_damaged()
  tab.double_click(css(".unread[data-save=aircraft] button"))
  expect notices(tab) == [route_notice]
}
