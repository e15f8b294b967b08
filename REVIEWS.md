# Reviews

## 2027-01-09, at dce18a4

Two bugs, both in taking back a change to Season's days. For the weather and the table that the page held, I found no load that was too heavy.

**What I tried,** on the released page in Chromium, with real keys and the clipboard:

- The ticket's cases, some 35 ways of writing a temperature, odd dates, sorting by each column, picking a day and the download.
- 30 random seasons, half of them with edited tables, against a separate planner with a continuous burn. Of 11,448 flights none was too heavy, and none was more than one seat short. All 315 rows of "What to sell" matched.
- Pastes into the aircraft table, extreme tables, Undo, Restore and Bring back, two tabs, a save cut short, full storage, and widths from 320 to 1,280 pixels.
- The largest list. 2,000 days take 0.4 s to paste and 0.15 s for a key, and 100,000 are refused in 5 s.

Each case below starts from a first visit. "The five days" are those of case 4 in TICKET.md:

    2026-05-01  39.8   31.9  -40
    2026-05-02  43.6   32.0  -40
    2026-05-03  45.75  32.6  -40
    2026-05-04  41.9   33    -80
    2026-06-03  40.7   43.8  100

### Bugs

**1. Ctrl+Z brings deleted days back with the wrong airports, and oversells without a warning.**

- Input: paste the five days into Season, and press Turn round. In the list, press Ctrl+A, Delete and Ctrl+Z.
- Right answer: what was there before the Delete, which is what the Undo button gives. The first temperatures are Delhi's, and all days sell 144 seats and 74 kg on DEL → TRV, and 158 and 24 kg on TRV → DEL. She has undone a slip and put in no new days, and README.md says that weather belongs to its airports.
- What it did: the same text came back with the two airports swapped and the wind reversed. All days sell **148 seats and 60 kg** on DEL → TRV, and 154 and 49 kg on TRV → DEL, with "No short day", though 3 May can only take 144 from Delhi. The column headings change, but there's no warning, and it's the same after a reload.
- It also happens with To set to Mumbai in place of Turn round. Those three keys then remove "These days are for Delhi and Thiruvananthapuram.", and sell 172 seats on DEL → BOM from the other route's weather.

**2. One Undo can take back two pastes** (minor).

- Input: paste the five days. Select all, and paste them again with 43.6 changed to 44.6. Do that once more with 45.6, and press Season's Undo.
- Right answer: 44.6, since README.md says "A paste is one step".
- What it did: it went back to 43.6. Redo goes to 45.6, so the list with 44.6 can't be had again.
- Likewise, paste just the first three days over the five, press Backspace, and press Undo. That should give the three days, and gives all five.

### For the owner to decide

Each of these was seen. They follow README.md, or it's silent, but they could hurt a planner.

- **Cutting the whole list and pasting it back** after Turn round gives bug 1's wrong figures too. That's the rule for days that are put into an empty list. A heading such as `Date TRV DEL Wind` is skipped, even if it names the airports in the other order.
- **"No short day" can stand beside a day on which the load doesn't go.** With `2026-05-01 20 20 0` and `2026-05-02 38 20 0` at 50%, it sells 180 seats and 2,900 kg out, though 2 May takes only 711 kg. Cargo that's left behind is never counted. Nor is a day that's too hot for the table, which only shows under "No estimate".
- **An empty cell in a pasted row isn't noticed if the row has a fifth column.** `2026-05-03⇥⇥32⇥12⇥20`, where ⇥ is a tab, is read as 32 °C at Delhi and 12 °C at Thiruvananthapuram, and gets 180 seats. Any full row of five is refused, so this is unlikely to pass unseen.
- **Turn round doesn't reverse a wind that it can't read.** Type -40.5, press Turn round, and delete the ".5". DEL → TRV now has a tailwind and 161 seats, where the headwind that she meant gives 155.
- **A pasted figure goes by its place, whatever its label or unit says.** `Maximum takeoff weight⇥70000⇥kg`, pasted on the landing weight's row, sets the landing weight. It says only "Changed 1 cell. 2 cells can't be edited."
- **Rounding a temperature up can cost six seats.** 45.01 °C at Delhi gives 144, where the table's straight line allows 150. This is README.md's open question.
- **A nearly level burn table can refuse a flight that could go.** Give it just two rows, 2,400 kg an hour at 40,000 kg and 2,401 at 80,000, with 20 °C at Delhi and 3,646 km. DEL → TRV "can't fly this, even empty", where a continuous burn carries 170. With 2,440 for 2,401 and 3,603 km, it gives 150 seats for 161.
- **Passing through another airport in From or To replaces typed figures.** Type 2500 km and 46.5 °C at Delhi, and press Down and then Up in From. It's Delhi again, with 2,230 km and 44 °C.

## 2027-01-09, at 11b4716

A second look at the same code, where the first didn't go. There are four more bugs. In each, the page plans from a figure that she didn't mean, and gives no warning. I found no wrong sum.

**What I tried,** on the released page in Chromium. Touch was emulated, and I had no real phone.

- Taps, swipes and double clicks, and Ctrl+Z on each screen.
- Leaving an open cell by each of the table's buttons, another screen or another tab. Copying a grid and pasting it back, and a runway table of 121 rows.
- 1,500 random changes to the route in one visit. For all 2,950 flights, the card, the seat map, the diagram, the costs, the bars, the advice, the fuel and the gauges agreed with each other. The diagram's line was never more than 11 kg from its dot.
- In Season's list, Tab, an input method, other line endings, the same days twice, and a shorter list while a later page of days is on show.
- The examples' "Bring it back", the browser's Back, and dark mode.

Each case starts from a first visit, and "the five days" are those above.

### Bugs

**1. On a touch screen, tapping the next cell throws away the figure that was just typed.**

- Input: at 390 or 820 pixels wide, open Aircraft table. Tap One passenger's 75 and change it to 85. Without pressing Enter, tap Their bags' 20, change it to 25, and press Enter.
- Right answer: 85 and 25, and 133 seats on DEL → TRV. That's what a mouse gives at 820 pixels. A tap outside the grid keeps what was typed too, and the page says "tap a number to change it".
- What it did: One passenger went back to 75, with no message and no step of Undo. DEL → TRV has **147 seats**.
- The runway and burn tables do the same, and so does a tap on a row's label. A page test shows it too, with `open_phone()` and `tab.tap`.

**2. A double click on a day in Season can change the route's distance.**

- Input: in a window of 1,280 by 900, paste the five days and scroll to the bottom. In "Each day", double-click the last two digits of 2026-05-03.
- Right answer: 2,230 km in that day's weather, with 144 seats and 74 kg on DEL → TRV, as one click gives. README.md says that picking a day opens Route study in its weather, as one step of Undo, and the page teaches the double click in Aircraft table.
- What it did: the distance became **200 km**, and DEL → TRV has 180 seats and 2,900 kg. Season now sells that both ways, with "No short day", and it's the same after a reload.
- The chart's bars do it too. With the chart's top 560 pixels down the window, 2 May's bar gave 1,750 km and 170 seats, where 155 is right. It happens wherever Route study's diagram comes up under the pointer, and I also saw it at 1,366 by 768 and 1,920 by 950.

**3. Ctrl+Z in the aircraft table or in Season's list takes a digit off the route.**

- Input: in a window of 900 by 700, type 2500 as the distance. In Aircraft table, click Empty weight's 41,000, type 42000 and press Enter. Press Ctrl+Z.
- Right answer: the route stays at 2,500 km, since she's working in the table and README.md gives each its own Undo. DEL → TRV has 146 seats if the change is taken back, or 135 if the key does nothing.
- What it did: the empty weight stayed at 42,000, and the distance became **250 km**. DEL → TRV has 180 seats and 1,900 kg, after a reload too. At that size the distance is out of sight, and the page doesn't scroll to it.
- Likewise, 47 °C at Delhi becomes 4 °C. Or type 2500, press Season's "Try an invented summer", click in the list and press Ctrl+Z. The days stay, and all days sell 180 seats out in place of 144.

**4. In a narrow window, a double click can open the cell above** (minor).

- Input: with a mouse at 360 or 390 pixels wide, double-click One passenger's 75 and change it to 85. Without pressing Enter, double-click Their bags' 20, and type 45 over what's there.
- Right answer: Their bags opens, as it does from 430 pixels up, and the two figures are 85 and 45.
- What it did: One passenger opened again, so they're 45 and 20, and DEL → TRV has 180 seats.

### For the owner to decide

- **Scrolling with a finger that starts on a slider changes its figure.** At 390 pixels, a swipe up from the middle of Delhi's slider scrolled the page, and made 44 °C into 25 °C and 155 seats into 180. In Season, a swipe from the distance's slider made it 1,270 km, and the five days sold 175 seats in place of 144. That's how Chromium's sliders work, but the diagram ignores such a swipe.
- **A cell that can't be read is dropped if she goes straight to another screen.** Type 62000.5 as the sea-level weight at 45 °C, and click Route study. It shows 155 seats from the old 66,800, and nothing says that her figure was refused.
- **The route's Undo joins separate changes to one field.** Type 2500 km, paste days into Season, type 2700 km, and press the route's Undo. It goes to 2,230, and Redo to 2,700, so 2,500 can't be had again. Two separate clicks on the diagram are one step too.
- **Nothing marks the invented summer as invented** once it's in the list. After a reload it looks like her own records.
