# Passengers or Fuel

A route planning calculator for the Sarus 180, an invented airliner. It shows how distance, wind and a hot runway limit the passengers and cargo in each direction, and names the weight limit that binds. It runs in the browser, with no server. Don't plan a real flight with it.

It's written in Stet, whose pages are experimental, and it has only been tried in Chromium.

    stet run --watch                    # serves it at http://127.0.0.1:8080 (needs Node 22.15 or later)
    stet prove --thorough               # proves the claims
    stet test --thorough --scripts      # runs the tests, some of them in Chromium
    stet release                        # writes the site to site/dist

## Using it

Pick two airports, or one of the examples. That fills in rough figures for the distance, the summer temperatures, the elevations and the diversions. Type over any of them, and set the wind.

- **Route study** has the seats and cargo each way, and a payload and range diagram that you can drag across. Below those are what each condition costs, the load at every temperature, the fuel part by part, and how close each limit is.
- **Aircraft table** has the weights, the runway table and the burn table. Change a cell, or paste from a spreadsheet. Each change can be undone.

The route and the table are saved in the browser.

## Where the brief was silent

- There's a fourth limit, the zero-fuel weight, which gives the diagram its flat top.
- Passengers board before cargo. Cargo gets what's left, even if that's less than one passenger weighs.
- The reserves are a contingency (a share of the trip's time), the diversion and a final reserve. They count toward the landing weight. The table can't set the contingency below 3%, or the final reserve below 30 minutes.
- The wind is steady and along the route, so a headwind out is a tailwind back. A diversion is always flown into it.
- The runway table goes by temperature and by elevation, up to 2,000 m. Runway length, wet runways, landing distance and balance are left out.
- If a condition at either end is outside the table, neither direction gets an estimate. Nor does a table that contradicts itself, such as one in which a hotter runway lifts more.
- Everything is entered in whole numbers. Fuel is rounded up, and what a runway allows is rounded down.

## The rules, and how they're checked

These are proved, for every route and every table that the page accepts. The main claims are in site/src/promises.stet and site/src/study.stet.

- **No plan is over a limit:** the takeoff weight, the weight that was read from the runway table, the landing weight, the zero-fuel weight or the tanks' capacity.
- **Reserve fuel is never traded for payload.** Every plan has the fuel for all three reserves, worked out with its own payload on board, and more payload never means less of any of them. The times that the fuel is worked out for are never too short.
- **Passengers are whole people with their bags,** and fit the seats, as the cargo fits the hold.
- **Nothing is left behind that could go.** One more passenger would break a limit even with no cargo, and so would one more kilogram of cargo, unless the seats or the hold are full. A flight is only refused if it can't fly empty.
- **The limit that's named is one that binds.** Unless the aircraft is full, a plan names just the limits that the next kilogram would break, or the next passenger if the hold is full.
- **There's an estimate exactly when** the table passes its checks, and every entry is a number in the range that the table covers. Otherwise there's at least one warning.

The proofs are about calls that return, so they don't rule out a panic. These are only tested:

- Reading the runway and burn tables between their rows, finding the ranges that the table covers, reading typed numbers, and giving each direction its own wind, runway and diversion.
- That counting fuel a kilogram at a time is good physics. Tests compare it with a continuous burn on generated tables, and with Breguet's range equation.
- The diagram's lines, the what-if charts, and all that the page shows, saves and does. Page tests read the figures and lines back, and compare them with answers that were worked out apart from this code.

## The code

It's all in site/src, with each file's tests and styles beside it.

| | |
|-|-|
| The aircraft | sheet (as typed), aircraft (once it's checked), curve |
| One flight | flight, burn, endurance, fuel, limits, plan |
| What's proved of it | promises, burn_laws, fuel_laws |
| The route | airports, route, study, envelope, what_if |
| The state | desk |
| The views | app, and the files that it imports |

The page uses Stet's look, tabs, toasts, tooltips, icons, undo, and data table with its grid. It leaves out the combobox, since a plain select is enough for sixteen airports, and the dialog, since changes are undone and not confirmed. The charts are drawn by hand, since there's no part for those here.
