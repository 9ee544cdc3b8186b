# Reviews

## 2027-01-09, at c5952de

### Bugs

**1. Last year's shape freezes the page for about a minute, with 80 locks.**

Import this plan, which has 40 destinations and 10 branches, and no bookings:

```python
print("Region,Destination,Branch,Month,Target,Booked,Last year,Places")
for i in range(4800):
    d, b, m, last = i // 120, i // 12 % 10, i % 12 + 1, 20 + i * i % 181
    print(f"R{d // 10},D{d},B{b},{m},{last + i % 23},0,{last},5000")
```

Show each branch in turn, and lock its four quarters (on the row All destinations) and its four regions (in the column Year). Then show all branches, select the grand total of 580,845, and press "Last year's shape".

- Right: a preview in a few seconds. README.md says that it "takes about as long as a spread", and only warns of over a hundred crossing locks. On this plan, `-5%` over D0 · Jun takes 0.6 s.
- Seen, on the built page in Chromium: the page froze for 50 s before the preview came. After Accept, a second press froze it for another 50 s, to open no preview. With each region's quarters locked too, which makes 96 locks, it took 72 s.
- A large spread is slow there too. After that Accept, `-20%` over Jun took 17 s.
- It isn't one unlucky plan. Ten drawn plans of that size, with 90 locks of the same two kinds, each took over 50 billion of Stet's units of work. The shapes in `test/largest.mjs` are allowed 3.2 billion at most.

**2. Undo doesn't always bring back a replaced plan, though the page promises that it will.**

Import and Start over both say "Undo brings them back, until you reload or close this page."

- Import any plan over the sample, and make 202 changes, as by pressing L. Then undo as far as it goes. Right: the plan from before the import, since README.md too says that Undo lasts until a reload or another tab's change. Seen: Undo stopped after 200 steps, with the imported plan still there. Neither the page nor README.md gives that limit.
- Type 4000 over Egypt and accept it, then Start over and Replace. Lock any figure in a second tab. Right: either Undo brings back the plan with 4,000, or the question didn't promise that. Seen: Undo is disabled in the first tab, which was never reloaded, and that plan is gone. README.md gives this rule, but the question that she answers says otherwise.

### For the owner to decide

- **A replaced plan has no backup.** After Start over and a reload, the earlier plan was gone. An Export wouldn't have kept its locks. Should either be kept?
- **The page can't be interrupted while it works.** README.md accepts long waits over a hundred locks. As bug 1 shows, there's no sign of progress and no way to cancel.
- **Under a lock, last year's shape can open a branch that had no last year, when it didn't have to.** In the ticket's case 7, lock Beijing at 240 first. Harbin · Shanghai then gets 28, of which 7 are in an empty February, and Mohe · Shanghai gets 12. Mohe has no last year, and could have taken all 40, leaving Harbin just as it was shaped last year. Sharing is defensible, but README.md says that a later source gets travelers only when an earlier one "can take no more".
- **A point between thousands can be misread.** In a file with semicolons, as a European supplier might send, `1.000` places is read as 1. Update lists that in its preview, but Import has none, and took a target of `2.000` as 2.

### What was tried

On the built page, with real keys and clicks: last year's shape twice over, with typing, the slider, Undo and Redo; double clicks 100 to 300 ms apart on the buttons that change places; fast typing; shortcuts inside dialogs and selects; edits to bookings and places; two tabs, a frozen tab and Back; replacing the plan and getting it back; the same update twice; locks that leave only half travelers; and files that were cut short, doubled, or had totals or extra columns.

Through a caller that isn't committed: over 20,000 drawn spreads, refusals, updates and shapes, in runs that each built on the last. They used the sample, small sparse plans and, for about 450 of them, the largest size, with up to 40 locks. Every cell was within a traveler of the solver's share, those shares met every limit, no search gave up, every nearest value could be placed, and a second press never moved anything.

## 2027-01-09, at 094eacf

A second look at the same code. Every bug was seen on the built page in Chromium, with real keys and clicks. The two bugs above are still open.

### Bugs

**1. A lock in a busy tab erases what another tab has accepted, for good.**

Open the plan with 80 locks from bug 1 above in two tabs. In the first, press "Last year's shape" on the grand total, and while it's frozen, press Escape and then L. In the second, type 15000 over D3 and accept it. Then wait for the first.

- Right: D3 is 15,000, with the grand total locked or the L turned away. README.md lists as proved that locks "are saved without moving a target".
- Seen: the second tab accepted 15,000. About 37 s later, D3 went back to 14,522 in both tabs, with no notice, and stayed so after a reload. Undo was disabled in the second tab, and in the first it only lifted the lock. Without the L, the 15,000 was kept.
- It doesn't need that slow shape. With no locks on the same plan, hold the right arrow on the grand total's slider for two seconds in its place. That keeps the tab busy for 7 to 16 s, and the 15,000 was lost in both of two tries.

**2. Typing a number after a click on Undo undoes more work.**

On the sample, type and accept 19000 over Japan, 5600 over Italy and 4100 over Egypt. Click Undo, to correct the last. Egypt is still selected, so type 4000, Enter, Enter.

- Right: Egypt is 4,000, or nothing changes. Help says to select a figure and type, and that "Enter previews it, and Enter again accepts it".
- Seen: the digits did nothing, and each Enter undid another change. Japan went back to 18,823 and Italy to 5,489, with only the usual "Undid…" toasts. After clicking Egypt and entering 4000 again, Redo was disabled, so both targets were gone.

**3. Typing an exact number after dragging the slider saves the dragged one.**

On the sample, select Egypt, and drag its slider to about 4,400. Here it stopped at 4,439. Type 4400, and press Enter once.

- Right: a preview at 4,400, or a notice that the typing wasn't taken. Either way, nothing is saved yet. README.md says that another value makes a new preview, and has a whole rule to keep an Enter that's meant for typing from accepting.
- Seen: the digits did nothing, with no notice, and Enter accepted the preview. The toast said "Egypt is now 4,439", and that's what a reload showed.

**4. Update drops the file's bookings if their heading ends in a wide or non-breaking space.**

Give the sample this update, with U+3000 after `Booked`. That's the space that a Chinese input method types in its wide mode, and it can't be seen in a spreadsheet.

    Destination,Branch,Month,Booked,Places
    Egypt,Beijing,Jun,50,150

- Right: that cell's bookings and target rise to 50, or the file is refused. A plain space there is trimmed, and so is U+3000 after `Egypt`. Import refuses a file that has such a heading.
- Seen: the preview had just the places. After Accept, the page said "The plan is now up to date with week.csv", while the cell had 4 booked, and all of Egypt · Jun was still 67. With 140 places, it said "week.csv changes nothing. The plan already has its numbers", for U+00A0 too.

**5. One extra zero freezes the page for 15 s with 62 locks, where README.md says up to 4 s.**

```python
print("Region,Destination,Branch,Month,Target,Booked,Last year,Places")
for i in range(4800):
    d, n = i // 120, 1 + i * i % 41
    print(f"R{d // 5},D{d},B{i // 12 % 10},{i % 12 + 1},{n},0,{n},600")
```

Import that, and lock the total of every destination, every branch and every month. Type 11710 over R4 · B1, which is 1,171.

- Right: the refusal within about 4 s. `+20%` there takes 0.9 s.
- Seen: the refusal came after 15 s, and previewing its nearest value took another 5 s.

### For the owner to decide

- **Update doesn't say which columns it ignored.** With `Bookings` for `Booked` in bug 4's file, and 140 places, the page says that the plan "already has its numbers". Ignoring other columns is the rule, but should it say so when it found only one of Booked and Places?
- **Ties all round the same way along a row.** Take two destinations and two branches, with 10 in every cell, and type `+5%` over the grand total. Harbin · Beijing and Mohe · Shanghai go from 120 to 132, and the other two rows stay at 120, where each one's share is 126. Every cell is its share rounded, as README.md says, but the grid shows +10.0% beside 0.0%.
- **A branch's Ceiling isn't always its most.** Lock Japan · Apr, show Beijing, and type `+100` there. The panel previews 809 just above "Ceiling 709", which is where the slider ends. No places are exceeded, since the other branches give way. README.md only says that locks can stop a figure short of its Ceiling.
- **Escape doesn't cancel an edit to bookings or places,** as it does in the grid. Type 900 in Egypt · Jun's places, press Escape, and click another figure. The 900 is saved, with no notice.

### What was tried

On the built page: typing while the focus is on each of the slider, Undo, Start over, Booked and the list of locks; two tabs with one of them busy; full storage, which gets a notice; four crashes in a row, which lost nothing; an input method's Enter; keys sent in a burst; 9,999,999 places everywhere; and a list of 4,800 changes, which had every row and added up. Sorting the sample's list and following a row worked too.

Through a caller that isn't committed:

- About 49,000 spreads, updates and shapes of small plans with up to 9 locks were compared with an independent model of the shares. Every cell was within a traveler. The model didn't settle for another 934, which went unchecked.
- Of about 49,000 more on sparse plans, 3,776 opened an empty cell. Each was tried again with the empty cells locked. None could then be placed, except for updates in which another empty cell, with new bookings, took the travelers.
- About 36,000 were timed, from the sample's size to the largest, with up to 62 locks in whole rows and columns. None panicked or gave up. Only one took over 3 s as native code, and it led to bug 5.
- Seventeen odd names, with quotes, formulas, line breaks and Chinese, came back unchanged from Export through Import and Update.
