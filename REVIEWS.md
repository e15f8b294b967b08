# Reviews

## 2027-01-09, at dce18a4

Two bugs, both in taking back a change to Season's days. For the weather and the table that the page held, I found no load that was too heavy.

**What I tried,** on the released page in Chromium, with real keys and the clipboard:

- The ticket's cases, some 35 ways of writing a temperature, odd dates, sorting by each column, picking a day and the download.
- 30 random seasons, half of them with edited tables, against a separate planner with a continuous burn. Of 11,448 flights none was too heavy, and none was more than one seat short. All 315 rows of "What to sell" matched.
- Pastes into the aircraft table, extreme tables, Undo, Restore and Bring back, two tabs, a save cut short, full storage, and widths from 320 to 1,280 pixels.
- The largest list. 2,000 days take 0.4 s to paste and 0.15 s for a key, and 100,000 are refused in 5 s.

Each case below starts from a first visit. "The five days" are those of case 4 in TICKET.md:

    2026-05-01  39.8   31.9  -40
    2026-05-02  43.6   32.0  -40
    2026-05-03  45.75  32.6  -40
    2026-05-04  41.9   33    -80
    2026-06-03  40.7   43.8  100

### Bugs

**1. Ctrl+Z brings deleted days back with the wrong airports, and oversells without a warning.**

- Input: paste the five days into Season, and press Turn round. In the list, press Ctrl+A, Delete and Ctrl+Z.
- Right answer: what was there before the Delete, which is what the Undo button gives. The first temperatures are Delhi's, and all days sell 144 seats and 74 kg on DEL → TRV, and 158 and 24 kg on TRV → DEL. She has undone a slip and put in no new days, and README.md says that weather belongs to its airports.
- What it did: the same text came back with the two airports swapped and the wind reversed. All days sell **148 seats and 60 kg** on DEL → TRV, and 154 and 49 kg on TRV → DEL, with "No short day", though 3 May can only take 144 from Delhi. The column headings change, but there's no warning, and it's the same after a reload.
- It also happens with To set to Mumbai in place of Turn round. Those three keys then remove "These days are for Delhi and Thiruvananthapuram.", and sell 172 seats on DEL → BOM from the other route's weather.

**2. One Undo can take back two pastes** (minor).

- Input: paste the five days. Select all, and paste them again with 43.6 changed to 44.6. Do that once more with 45.6, and press Season's Undo.
- Right answer: 44.6, since README.md says "A paste is one step".
- What it did: it went back to 43.6. Redo goes to 45.6, so the list with 44.6 can't be had again.
- Likewise, paste just the first three days over the five, press Backspace, and press Undo. That should give the three days, and gives all five.

### For the owner to decide

Each of these was seen. They follow README.md, or it's silent, but they could hurt a planner.

- **Cutting the whole list and pasting it back** after Turn round gives bug 1's wrong figures too. That's the rule for days that are put into an empty list. A heading such as `Date TRV DEL Wind` is skipped, even if it names the airports in the other order.
- **"No short day" can stand beside a day on which the load doesn't go.** With `2026-05-01 20 20 0` and `2026-05-02 38 20 0` at 50%, it sells 180 seats and 2,900 kg out, though 2 May takes only 711 kg. Cargo that's left behind is never counted. Nor is a day that's too hot for the table, which only shows under "No estimate".
- **An empty cell in a pasted row isn't noticed if the row has a fifth column.** `2026-05-03⇥⇥32⇥12⇥20`, where ⇥ is a tab, is read as 32 °C at Delhi and 12 °C at Thiruvananthapuram, and gets 180 seats. Any full row of five is refused, so this is unlikely to pass unseen.
- **Turn round doesn't reverse a wind that it can't read.** Type -40.5, press Turn round, and delete the ".5". DEL → TRV now has a tailwind and 161 seats, where the headwind that she meant gives 155.
- **A pasted figure goes by its place, whatever its label or unit says.** `Maximum takeoff weight⇥70000⇥kg`, pasted on the landing weight's row, sets the landing weight. It says only "Changed 1 cell. 2 cells can't be edited."
- **Rounding a temperature up can cost six seats.** 45.01 °C at Delhi gives 144, where the table's straight line allows 150. This is README.md's open question.
- **A nearly level burn table can refuse a flight that could go.** Give it just two rows, 2,400 kg an hour at 40,000 kg and 2,401 at 80,000, with 20 °C at Delhi and 3,646 km. DEL → TRV "can't fly this, even empty", where a continuous burn carries 170. With 2,440 for 2,401 and 3,603 km, it gives 150 seats for 161.
- **Passing through another airport in From or To replaces typed figures.** Type 2500 km and 46.5 °C at Delhi, and press Down and then Up in From. It's Delhi again, with 2,230 km and 44 °C.
