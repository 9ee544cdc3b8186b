# Reviews

## 2027-01-09, at c5952de

### Bugs

**1. Last year's shape freezes the page for about a minute, with 80 locks.**

Import this plan, which has 40 destinations and 10 branches, and no bookings:

```python
print("Region,Destination,Branch,Month,Target,Booked,Last year,Places")
for i in range(4800):
    d, b, m, last = i // 120, i // 12 % 10, i % 12 + 1, 20 + i * i % 181
    print(f"R{d // 10},D{d},B{b},{m},{last + i % 23},0,{last},5000")
```

Show each branch in turn, and lock its four quarters (on the row All destinations) and its four regions (in the column Year). Then show all branches, select the grand total of 580,845, and press "Last year's shape".

- Right: a preview in a few seconds. README.md says that it "takes about as long as a spread", and only warns of over a hundred crossing locks. On this plan, `-5%` over D0 · Jun takes 0.6 s.
- Seen, on the built page in Chromium: the page froze for 50 s before the preview came. After Accept, a second press froze it for another 50 s, to open no preview. With each region's quarters locked too, which makes 96 locks, it took 72 s.
- A large spread is slow there too. After that Accept, `-20%` over Jun took 17 s.
- It isn't one unlucky plan. Ten drawn plans of that size, with 90 locks of the same two kinds, each took over 50 billion of Stet's units of work. The shapes in `test/largest.mjs` are allowed 3.2 billion at most.

**2. Undo doesn't always bring back a replaced plan, though the page promises that it will.**

Import and Start over both say "Undo brings them back, until you reload or close this page."

- Import any plan over the sample, and make 202 changes, as by pressing L. Then undo as far as it goes. Right: the plan from before the import, since README.md too says that Undo lasts until a reload or another tab's change. Seen: Undo stopped after 200 steps, with the imported plan still there. Neither the page nor README.md gives that limit.
- Type 4000 over Egypt and accept it, then Start over and Replace. Lock any figure in a second tab. Right: either Undo brings back the plan with 4,000, or the question didn't promise that. Seen: Undo is disabled in the first tab, which was never reloaded, and that plan is gone. README.md gives this rule, but the question that she answers says otherwise.

### For the owner to decide

- **A replaced plan has no backup.** After Start over and a reload, the earlier plan was gone. An Export wouldn't have kept its locks. Should either be kept?
- **The page can't be interrupted while it works.** README.md accepts long waits over a hundred locks. As bug 1 shows, there's no sign of progress and no way to cancel.
- **Under a lock, last year's shape can open a branch that had no last year, when it didn't have to.** In the ticket's case 7, lock Beijing at 240 first. Harbin · Shanghai then gets 28, of which 7 are in an empty February, and Mohe · Shanghai gets 12. Mohe has no last year, and could have taken all 40, leaving Harbin just as it was shaped last year. Sharing is defensible, but README.md says that a later source gets travelers only when an earlier one "can take no more".
- **A point between thousands can be misread.** In a file with semicolons, as a European supplier might send, `1.000` places is read as 1. Update lists that in its preview, but Import has none, and took a target of `2.000` as 2.

### What was tried

On the built page, with real keys and clicks: last year's shape twice over, with typing, the slider, Undo and Redo; double clicks 100 to 300 ms apart on the buttons that change places; fast typing; shortcuts inside dialogs and selects; edits to bookings and places; two tabs, a frozen tab and Back; replacing the plan and getting it back; the same update twice; locks that leave only half travelers; and files that were cut short, doubled, or had totals or extra columns.

Through a caller that isn't committed: over 20,000 drawn spreads, refusals, updates and shapes, in runs that each built on the last. They used the sample, small sparse plans and, for about 450 of them, the largest size, with up to 40 locks. Every cell was within a traveler of the solver's share, those shares met every limit, no search gave up, every nearest value could be placed, and a second press never moved anything.
