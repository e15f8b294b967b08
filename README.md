# Passengers or Fuel

This page tells an airline planner how many passengers and how much cargo the Sarus 180 can carry each way on a route, and which weight limit stops it from carrying more. Given a season's weather, it also tells her how many seats to sell. The Sarus is invented, so don't plan a real flight with it.

The page is written in Stet, and runs in the browser with no server. To start it, run `stet run --watch`, which needs Node 22.15 or later, and open http://127.0.0.1:8080.

## An example

A first visit opens **Route study** on Delhi to Thiruvananthapuram, with 44 °C at Delhi and a headwind of 40 km/h. Type 2500 as the distance. DEL → TRV now has 146 seats and 41 kg of cargo, and TRV → DEL has 180 seats and 2,464 kg. Takeoff weight limits both.

Now open **Season**, and paste in these days. Each has a date, the temperatures at Delhi and at Thiruvananthapuram, and the wind on the way out, where a headwind is negative.

    2026-05-01  39.8   31.9  -40
    2026-05-02  43.6   32.0  -40
    2026-05-03  45.75  32.6  -40
    2026-05-04  41.9   33    -80

They give 165, 146, 136 and 151 seats on DEL → TRV, and 180 each on the way back. The load to sell has to go on 85% of the days, which here is all four, so it's 136 seats and 24 kg on DEL → TRV. Type 75 as the share of days. It's now 146 seats and 41 kg, and one short day leaves 10 passengers behind.

To try another aircraft, change the figures in **Aircraft table**.

## Rules that must always hold

1. **No plan is over a weight limit.** The limits are the takeoff weight that both the airframe and the runway allow, the landing weight, the tanks' capacity and the zero-fuel weight.
2. **Reserve fuel is never traded for payload.** Every plan lands with a contingency, a diversion and a final reserve, all worked out with its own payload on board. The table can't set the contingency below 3% of the trip's time, or the final reserve below 30 minutes.
3. **Passengers are whole people with their bags.** They board first, up to the number of seats, and cargo gets what's left, up to the hold's room.
4. **There's an estimate exactly when the table makes sense, and every entry can be read and is inside it.** Otherwise neither direction has one. Each fault in the table is listed, or if it has none, just the wrong entries get warnings.
5. **No flight is planned for cooler air than was typed.** A temperature is checked against the table as it was typed, so both 50.01 and −0.4 are outside 0 to 50 °C. It's then rounded up to a whole degree, so 43.01, 44 and 44.00 give the same plans.
6. **Each day of a season has the answer that Route study gives** for that day's weather at its airports.
7. **The load to sell can go on at least your share of the days, and no fuller load can.** Passengers count before cargo. No load goes on a day that has no estimate or can't be flown.
8. **Undo gives back what was there,** and changes only the part that you're working in.
9. **No figure is lost unannounced** by scrolling, or by moving between cells, screens or tabs.
10. **The route, the table and the season are never saved over another tab's change unseen.** This tab takes that change up, or says that its own couldn't be saved.

## The other rules

### Flights

- The wind is steady and along the route, so a headwind out is a tailwind back. A diversion is always flown into it.
- The tables are read along straight lines between their rows. The runway table goes by elevation, up to 2,000 m, and then by temperature.
- Fuel and times are rounded up, and what a runway allows is rounded down. That never adds a seat, so it gets no warning.

### Numbers

- Every entry is a whole number, except that a temperature may have one or two digits after a point. "43.", ".6", "43,6" and "43.625" are refused.
- A number may have commas, either all in thousands (100,000) or all Indian (1,00,000). It's shown in thousands.
- Season's days, its download, a picked day and the warnings keep the decimals that were typed, and sorting goes by those figures. A flight's card gives the planned temperature too, or only that if they're equal. The sliders, the bars and the runway's sentence use whole degrees.

### The route

- Choosing an airport fills in rough figures for that end and for the distance. An example fills in the whole route, and Turn round swaps its ends.
- A tap or a sideways drag sets a slider, or the distance on the payload and range diagram. A swipe that scrolls the page changes nothing.
- A band's name in the diagram keeps to the wider side of the route's line. Where there's too little room, only the legend has it.

### The aircraft table

- You can type in a cell or paste from a spreadsheet. Whenever the table differs from the original, the page says so.
- A figure is kept when you leave its cell. One that can't be read stays open, or you're told that it wasn't kept. If its row has changed meanwhile, you're told, and the row is left alone.
- "Restore the original" first puts your table by, even if it has faults, in place of any earlier one. If the browser can't keep it, you're told and nothing changes.
- While the original is in use, "Bring back my table" brings yours back, after a reload or in another tab too, unless it can't be read. Undo and Redo never change the table that's put by.

### The season

- The list takes up to 2,000 days in any order, with tabs or spaces between the columns. Blank lines are skipped, and so is the first other line if it has no digits. Each line that can't be read, or has an impossible or repeated date, gets a warning with its number.
- Days that are put into an empty list, or one with only a heading, are tied to From and To in that order. They keep those airports through Turn round, or a paste over them. For another pair, "Use them for this route" ties them to From and To afresh.
- A day's weather takes the place of the route's own. A day outside the table has its warnings, and no estimate either way.
- The share is a whole percentage from 50 to 100. The load to sell is given for all days, which the chart shows, and for each calendar month with all years together.
- A short day has an estimate, but can't take the passengers. One that can't be flown is always short, and leaves everyone behind.
- There are figures exactly when the list has days for the route's airports, and the list, the share, the table, the distance, the elevations and the diversions are all valid. Every reason against them is given.
- Picking a day opens Route study in its weather. Further presses at that spot are ignored for half a second, as they are after one on a toast.
- Download saves the days, their loads and their warnings as CSV, in date order.

### Saving and Undo

- The route, the table and the season are each saved in the browser, and you're told if that fails. If another tab has changed the days unseen, typing here leaves them alone and says so.
- Each has its own Undo, which lasts until the page is reloaded or another tab changes that part. The season's covers the days, their airports and the share. A paste, a picked day, Restore and Bring back are one step each, and so is a run of keys in one field or line.
- In the route's form, the aircraft table, or Season's list or share, Ctrl+Z is that part's Undo, and Ctrl+Shift+Z or Ctrl+Y is its Redo. The same goes for ⌘. In an open cell they change only its text, and elsewhere they do nothing. Undo in the browser's menus works only in an open cell.
- If a save can't be read, the page starts from the original table, the starting route or an empty season, though an open tab keeps what it had. A notice says so on every screen, through reloads too, until you change that part or press Carry on.

## What's proved

Rules 1 to 7 are proved for every table and route that can be typed, apart from the jobs that are only tested, below. So is all of this:

- Each direction has the typed table and distance, the wind with its own sign, its own end's runway and the far end's diversion. Choosing an airport leaves the other end and the wind alone.
- The tables are read, and the times and the fuel are rounded, as the rules for flights say. No takeoff is heavier than the runway table allows at the very temperature that was typed.
- Flown forward a kilogram at a time, a plan lands at its planned weight. After its contingency and a diversion, the final reserve is still whole, and lasts for its time. More payload never means less of any reserve.
- Nothing is left behind that could go, and a flight is only refused if it can't fly empty. Unless the aircraft is full, a plan names just the limits that the next kilogram would break, or the next passenger if the hold is full. A refused flight names just those that it breaks when it's empty.
- A longer route or diversion, a stronger headwind, or a hotter or higher runway never carries more.
- Each load that's worked out for Route study's charts is the fullest for its conditions. The diagram's line runs from the shortest route to the last kilometre in the table that can be flown, and is never out by more than 1% of the most that the aircraft can carry.
- Working out the two plans always ends, and never panics.
- A table reads back exactly from the text that's saved or put by.
- Season has figures exactly when its rules say. An accepted list has a day for each line that isn't skipped, in date order with no date twice. The counts of days, days with no estimate, short days and passengers left behind are right.

"Could go", "fullest" and "can't fly" are judged after the two roundings that are given under Limits. Past its last row, where no plan flies, the burn table is taken to be level. The proofs end before anything is drawn, and don't rule out a panic in the charts' sums or the season's. The main claims are in promises, readings, study, runway_laws, envelope, season and sale_laws, in site/src.

## What's only tested

- Rules 8 to 10 are only tested, as is all that the page shows, edits, saves and downloads. Page tests read the figures back, and compare them with sums done by hand or with a separate planner in site/src/model.tests. They also run the example above, use two tabs, and open what earlier versions saved.
- Reading what's typed is mostly only tested. It's proved that plain digits give their own number up to a million, with or without a minus or a temperature's decimals. Commas, spaces, which lines are skipped, how a line becomes a day, and that every good list is accepted are only tested.
- Which airports the days are tied to is only tested. The proofs go by the airports in the headings over the list.
- Counting fuel by the kilogram is tested against a continuous burn and Breguet's range equation. It's never short, and leaves about 2 kg over at most, plus 1 kg for each hour.
- The words of the warnings and the advice, and the limit that each stretch of the diagram is named for, are only tested.

One rule is checked at run time. A season has airports exactly when its list isn't empty, and a save that breaks that can't be read.

## Limits

- Runway length, wet runways, landing distance and balance are left out.
- Rounding a temperature up can cost seats. On the starting route, 45.01 °C gives 144, where the table would allow 150.
- Rounding fuel up can cost the Sarus one seat. Where the tanks bind and the burn table is nearly level, it can cost dozens, or refuse a flight that could go nearly full.
- The route's Undo joins successive changes of one kind to one field, however far apart they're made.
- Passing through another airport in From or To replaces the typed figures.
- Turn round doesn't reverse a wind that it can't read.
- A figure that's pasted into the aircraft table goes by its place, whatever its label says.
- Days that are cut from the list and pasted back are tied afresh to From and To, with no warning. Undo brings them back with their own airports.
- In Season, an empty cell between tabs isn't noticed if the row has a fifth column, and a heading is skipped whatever airports it names.
- Nothing marks the invented summer as invented once it's in the list.
- Stet's pages are experimental. This one has only been tried in Chromium, with touch emulated and no real phone.

## The code

    stet prove --thorough               # proves the claims
    stet test --thorough --scripts      # runs the tests, some of them in Chromium
    stet release                        # writes the site to site/dist

The code is in site/src, with each file's tests and styles beside it.

| | |
|-|-|
| The aircraft | sheet (as typed), aircraft (once it's checked), curve |
| One flight | flight, burn, endurance, fuel, limits, plan |
| What's proved of it | promises, readings, and the files that end in _laws |
| What's typed | numbers, temperature |
| The route | airports, route, study, envelope, what_if |
| The season | days, weather, sale, season, season_csv, invented |
| The state | saved_part, desk, season_desk, finger_trial, put_by_table, typing |
| Keys and clicks | undo_keys, double_press, keep_still, grid_workarounds |
| The views | app, and the files that it imports |
| What the tests share | test_helpers/, and model.tests |

The page uses Stet's look, tabs, toasts, tooltips, shortcuts, icons, undo, data table with its grid, and code field. The days are text and not a grid, since a wrong line has to stay as it was pasted. It leaves out the combobox, since a plain select is enough for sixteen airports, and the dialog, since changes are undone and not confirmed. The charts are drawn by hand, since Stet has no part for them here.
