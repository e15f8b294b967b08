# Passengers or Fuel

A route planning calculator for the Sarus 180, an invented airliner. It shows how distance, wind and a hot runway limit the passengers and cargo in each direction, and names the weight limit that binds. It runs in the browser, with no server. Don't plan a real flight with it.

It's written in Stet, whose pages are experimental, and it has only been tried in Chromium.

    stet run --watch                    # serves it at http://127.0.0.1:8080 (needs Node 22.15 or later)
    stet prove --thorough               # proves the claims
    stet test --thorough --scripts      # runs the tests, some of them in Chromium
    stet release                        # writes the site to site/dist

## Using it

Three rules always hold:

- Undo gives back what was there, and changes only the part that you're working in.
- Scrolling, or moving between cells, screens or tabs, never loses a figure unannounced.
- No change to the route is saved over another tab's that this one hasn't taken up.

Pick two airports, or one of the examples. That fills in rough figures for the great-circle distance, the summer temperatures, the elevations and the diversions. Type over any of them, and set the wind. Turn round swaps the two ends, and Undo takes back any change to the route. A tap or a sideways drag sets a slider, or the diagram's distance. A swipe that scrolls the page changes nothing.

- **Route study** has the seats and cargo each way, and a payload and range diagram that you can drag across. Below those are what each condition costs, the load at every temperature, the fuel part by part, and how close each limit is. Whenever the table differs from the original, it says so at the top.
- **Aircraft table** has the weights, the runway table and the burn table. Change a cell, or paste from a spreadsheet. Each change can be undone. A figure is kept when you leave its cell, by a click or a tap too. One that can't be read stays open, or you're told that it wasn't kept. If a row changes while you're typing in it, as it can from another tab, you're told, and the row is left alone.
- **Season** has the seats and cargo to sell over many days' weather. Its rules are below.

A number that's typed or pasted may have commas, either all in thousands (100,000) or all Indian (1,00,000). Figures are shown in thousands.

The route, the table and the season are saved in the browser. Each has its own Undo, which lasts until the page is reloaded or another tab changes it. If a save fails, you're told. If another tab then saves the same part, this one takes that up or says that its own changes couldn't be saved. It never saves over it.

In the route's form, the aircraft table, or Season's list or share, Ctrl+Z does what that part's Undo does, and Ctrl+Shift+Z or Ctrl+Y what its Redo does. The same goes for ⌘. In an open cell they change only its text, and anywhere else nothing. Undo in the browser's own menus works only in an open cell.

"Restore the original" first puts your table by in the browser, even if it has faults. If the browser can't keep it, you're told and nothing changes. One table is kept, until the next Restore replaces it. While the original is in use, "Bring back my table" brings it back, after a reload or in another tab too, unless it can't be read. Each is one step of Undo, and Undo and Redo leave the put-by table alone. Neither loses changes that another tab has saved.

If a save can't be read, the page starts from the original table, the starting route or an empty season, and says so at the top of every screen. Each notice stays, through reloads too, until you change what it names or press its Carry on. A tab that's already open goes on showing what it had.

## Temperatures

Two rules always hold:

- No flight is planned for cooler air than was typed. Since no plan may be over a limit, a temperature is rounded up to a whole degree, so 43.01 and 43.6 are both planned as 44 °C, and −5.6 as −5 °C.
- A whole temperature gives the same loads with or without ".0" or ".00".

A temperature in the route or in Season may have a point and one or two digits after it. "43.", ".6", "43,6" and "43.625" are refused. Every other entry is a whole number, and the sliders and the temperature bars set whole degrees.

It's the typed figure that has to be inside the table. With a table of 0 to 50 °C, both 50.01 and −0.4 get a warning and no estimate.

Season's days, its download, a picked day and the warnings keep the decimals that were typed, so 32.0 stays 32.0. Sorting goes by those figures. The flight's card gives both temperatures where they differ, and otherwise the whole degrees alone. The slider, the bars and the runway's sentence have the planned one.

## The season

Two rules always hold:

- The load to sell can go on at least your share of all the days, and no fuller load can.
- Each day's answer is the one that Route study gives for that day's weather at those airports.

**The days.** Paste or type up to 2,000, one to a line and in any order: the date (2026-05-14), the temperature at each airport, and the wind from the first to the second, with tabs or spaces between. Blank lines are skipped, and so is the first other line if it has no digits. Each line that can't be read, or has an impossible or repeated date, gets a warning with its number.

**Each day** takes the route's distance, elevations and diversions, and the current table. The route's own temperatures and wind play no part. A day outside the table has its warning, and no estimate either way. The chart's line and its short days are those for all days together. Picking a day opens Route study in its weather, as one step of the route's Undo. A double click or tap does the same, since presses at that spot are ignored for half a second, as they are after one on a toast. Download saves the days, their loads and their warnings as CSV, in date order.

**What to sell** is the fullest load, passengers first, that can go on your share of the days, which is a whole percentage from 50 to 100. It's given for all days, and for each calendar month with all years together. A day with no estimate, or that can't be flown, counts as one on which no load goes. A short day has an estimate but can't take the passengers. One that can't be flown is always short, and leaves everyone, even if that's nobody.

**There are no figures** while a line, the share, the table, the distance, an elevation or a diversion is wrong, or there are too many days, or they're for other airports. Every reason is given.

**Weather belongs to its airports.** Days that are put into an empty list are tied to From and To, in that order, and a list with only a heading is empty. Turn round leaves the columns as they are, under their airports' names. So does pasting over a list that has days. For any other pair, "Use them for this route" gives the first temperatures to From and the second to To.

**The season's Undo** covers the days, their airports and the share. A paste is one step, and so is a run of keys in one line. If another tab has changed the days and this one hasn't heard, typing here leaves them alone and says so.

## Where the brief was silent

- There's a fourth limit, the zero-fuel weight, which gives the diagram its flat top.
- Passengers board before cargo. Cargo gets what's left, even if that's less than one passenger weighs.
- The reserves are a contingency (a share of the trip's time), the diversion and a final reserve. They count toward the landing weight. The table can't set the contingency below 3%, or the final reserve below 30 minutes.
- The wind is steady and along the route, so a headwind out is a tailwind back. A diversion is always flown into it.
- The runway table goes by temperature and by elevation, up to 2,000 m. Runway length, wet runways, landing distance and balance are left out.
- If a condition at either end is outside the table, neither direction gets an estimate. Nor does a table that contradicts itself, such as one in which a hotter runway lifts more.
- A band's name in the diagram keeps to the wider side of the route's upright line. Where there's too little room, only the legend has it.
- Everything is planned in whole numbers. Fuel is rounded up, so a part can be 1 kg over a sum that comes out even by hand, and what a runway allows is rounded down. That can cost seats but never adds one, so it gets no warning.

## Limits

- The route's Undo joins successive changes of one kind to one field, however far apart they're made.
- Passing through another airport in From or To replaces the typed figures.
- Turn round doesn't reverse a wind that it can't read.
- A figure that's pasted into the aircraft table goes by its place, whatever its label says.
- In Season, an empty cell between tabs isn't noticed if the row has a fifth column, and a heading is skipped whatever airports it names.
- Nothing marks the invented summer as invented once it's in the list.

## The rules, and how they're checked

### Proved

These hold for every table and route that can be typed, with the gaps that are listed under "Where the proofs stop". The main claims are in site/src/promises.stet, readings.stet, study.stet, runway_laws.stet, envelope.stet, season.stet and sale_laws.stet.

What's typed:

- **There's an estimate exactly when** the table makes sense, and every entry can be read and is inside the table. A temperature is judged before it's rounded. If there's no estimate, each fault in the table is listed. If the table has none, just the wrong entries get warnings.
- **Each direction is the one that was typed.** It has the typed table and distance, the wind with its own sign, its own end's runway and the far end's diversion.
- **A temperature is rounded up to a whole degree.** So no takeoff is heavier than the runway table allows at the very temperature that was typed.
- **A whole temperature gives the same plans** as 44, 44.0 or 44.00.
- **Choosing an airport leaves the other end and the wind alone.**
- **A table reads back exactly from the text that's saved or put by,** whatever its faults. Storing and fetching that text is only tested.

Each flight:

- **No plan is over a limit:** the takeoff weight, what the runway allows, the landing weight, the zero-fuel weight or the tanks' capacity.
- **Reserve fuel is never traded for payload.** Every plan has all three reserves, worked out with its own payload on board, and more payload never means less of any of them.
- **A plan lands with its reserves, on any burn table.** Flown forward a kilogram at a time, it lands at the planned weight. If it uses its contingency and then diverts, the final reserve is still whole, and lasts for its time.
- **The table is read along straight lines between its rows.** The burn is rounded up. What a runway allows is read by elevation and then by temperature, and is rounded down each time.
- **The times are right,** rounded up to the second. The trip and the diversion each have the minutes for climb and landing.
- **Passengers are whole people with their bags,** and fit the seats, as the cargo fits the hold.
- **Nothing is left behind that could go,** apart from what rounding costs. One more passenger would break a limit even with no cargo, and so would one more kilogram of cargo, unless the seats or the hold are full. A flight is only refused if it can't fly empty.
- **The limit that's named is one that binds.** Unless the aircraft is full, a plan names just the limits that the next kilogram would break, or the next passenger if the hold is full. A refused flight names just those that it breaks when it's empty.
- **Worse conditions never carry more:** a longer route or diversion, a stronger headwind, or a hotter or higher runway.
- **Route study's charts have true loads.** Each point that's worked out for the diagram, each step of the costs and each temperature's bar is the fullest load for its conditions.
- **The diagram's line is never out by more than 1% of the most that the aircraft can carry.** It runs from the shortest route to the last kilometre in the table that can be flown.
- **Working out the two plans always ends, and never panics.**

The season:

- **There are figures exactly when** the list is accepted and has days, they're for the route's airports, the share is from 50 to 100, and the table, the distance, the elevations and the diversions are all valid.
- **An accepted list has a day for each line that isn't skipped,** and at most 2,000, in date order with no date twice.
- **Each day has Route study's answer** for the route in that day's weather. Each flight gets its temperature and its wind as the headings over the list say.
- **The load to sell can go on at least your share of the days, and no fuller load can,** for all days and for each month that has days. Days with no estimate count toward the total. There's no figure only if no load can go that often.
- **The counts beside it are right:** the days, those with no estimate, the short days and the passengers that they leave behind. A day isn't short if it only leaves cargo behind, or has no estimate.

### Where the proofs stop

"Could go", "fullest", "binds" and "can't fly" are all judged after two roundings. Neither adds a seat, but both can cost some:

- **The temperature is the rounded one.** On the starting route, 45.01 °C gives 144 seats, where the table would allow 150.
- **Fuel is counted in whole kilograms,** each burned at the rate for its heaviest moment. That asks for a few kilograms more than a continuous burn does, which on the Sarus can cost one seat. Where the tanks bind and the burn table is nearly level, it can cost dozens, or refuse a flight that could go nearly full.

The other gaps:

- **It isn't proved that the days stay with the airports that you meant.** The proofs go by the airports in the headings over the list. Days that are pasted into an empty list are tied to From and To, with no warning, even if they were just cut from it. Undo and Ctrl+Z bring them back with their own airports.
- **Reading what's typed is mostly only tested.** It's proved that plain digits give their own number, up to a million, with or without a minus or a temperature's decimals. In Season, it's only tested which lines are skipped, how a line becomes a day, and that every good list is accepted.
- **The proofs end before anything is drawn.** For the charts' sums and the season's, they don't rule out a panic.
- **Past its last row, the burn table is taken to be level.** No plan flies there, but a load that's too heavy to take off is judged that way against the other limits.

### Only tested

- That the count of kilograms matches a continuous burn. On generated burn tables with sharp bends it's never short, and leaves about 2 kg over at most, plus 1 kg for each hour. Tests also compare it with Breguet's range equation, and fly plans forward in steps of seconds.
- Reading commas and spaces in a number, and refusing what isn't one, such as "43." or "43.625". Every placing of commas is tried, for up to ten digits.
- That a route, a table and a season which an earlier version saved still open.
- That the original never stands in for a saved table or route without a notice, that Restore's table can be brought back, and that the route study says that the table is edited exactly when it is. Runs of edits, Restore, Bring back, Undo and reloads are compared with a model of those rules, in two tabs.
- Which airports the days are tied to, and whether those are the route's. Every pair of airports is tried.
- The season's saving, Undo and notice, in one tab and two, and its chart, its sorting, its download and picking a day. What to sell is also compared with a slow model in site/src/sale.tests, which weighs each load against each day's limits.
- That only the figure you meant is changed. The Undo keys are pressed in each part, a cell is left in each way, a day is pressed twice all down the window, every slider is swiped, and each kind of change to the route follows a failed save. Touch is emulated, and no real phone has been tried.
- Which limit each stretch of the diagram is named for, and the words of the advice and the warnings.
- All that the page shows, edits, undoes and saves. Page tests read the figures back, and compare them with sums done by hand or with site/src/model.tests. That's a plain planner in floating point, which shares only its types and the Sarus's table with the real one.

One rule is checked at run time: a season has airports exactly when its list isn't empty. A save that breaks it can't be read.

## The code

It's all in site/src, with each file's tests and styles beside it.

| | |
|-|-|
| The aircraft | sheet (as typed), aircraft (once it's checked), curve |
| One flight | flight, burn, endurance, fuel, limits, plan |
| What's proved of it | promises, readings, and the files that end in _laws |
| The route | airports, route, temperature, study, envelope, what_if |
| The season | days, weather, sale, season, season_csv, invented |
| The state | desk, season_desk, typing |
| Keys and clicks | undo_keys, double_press |
| The views | app, and the files that it imports |

The page uses Stet's look, tabs, toasts, tooltips, shortcuts, icons, undo, data table with its grid, and code field, which numbers the lines of days. Those are text and not a grid, since a wrong line has to stay as it was pasted. It leaves out the combobox, since a plain select is enough for sixteen airports, and the dialog, since changes are undone and not confirmed. The charts are drawn by hand, since there's no part for those here.
