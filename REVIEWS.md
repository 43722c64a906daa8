# Reviews

## 2027-01-08, at 727d22d

One small bug was found, in typing. No offer was wrong for the voyage that the page held.

### What was tried

All of it was on the built page, in Chromium.

- 1,500 drawn voyages of two to ten ports, by shares and by tons, with orders and "Fuel first", against a separate model written for this review. The 928 offers, their sheets' call rows, their readings at halfway and the top of their rankings all agreed, and the model refused the other 572 too. In 854 of the voyages a suggestion was applied, and each gave the load that it said and left the ticks alone. None panicked, or took over 60 ms to draw.
- Numbers that were blank, out of range, too fine, mistyped or written with a comma, and a half-typed depth followed by a click on ten different controls.
- Double clicks on Apply and Remove, two tabs, an example and Undo, a reload, a save cut short, a refusal during playback, a phone's width, and printing in light and dark mode.

### Bug: after a mistyped entry, Backspace erases the order or a call's tons before anything is entered

1. Open "A shallow river", then "Route", and choose "By tons".
2. In "At most" at Tamsin Bay, type 8000 and press Enter. The offer is 35,600 t.
3. Type `e` after it, and press Tab. The page says "Please enter a number", and rightly puts 8000 back.
4. Double-click the 8000, and press Backspace. Don't leave the field.
5. Type 700000, and press Tab. The page says that it must be at most 100000.

**The right answer:** the most stays 8,000 t and the offer 35,600 t. README.md says that a typed number counts once you press Enter or leave its field, and the only two entries after step 2 were turned down. That's what happens without step 3.

**What it did:** at step 4 it erased the most and saved that, and the offer rose to 38,066 t. After step 5 the field is blank, and stays so through a reload. The notice speaks only of the number that was turned down. Undo brings the 8,000 t back, until a reload. With a good 7000 at step 5, the blank is left as a step of its own, so Undo goes to no most and 38,066 t.

"Order" does the same: 24000 is erased, and the offer goes from 24,000 t to 34,501 t. A `-` or `5-6` in place of the number at step 3 also sets it off. It didn't happen with Ctrl+A or Shift+Tab in place of the double click, or in a depth's field.

### For the owner to decide

README.md gives each of these, so they aren't counted as bugs.

- **Should the answer say so when "Fuel first" costs cargo at a call that gets 0 t?** In "A shallow river" by tons, set Tamsin Bay to 10.20 m and "Fill tanks", and Miller's Reach to 12 m. Ticking Tamsin Bay takes the offer from 34,687 t to 33,287 t. The reason reads "Leaving Tamsin Bay", and neither it, the sheet nor a suggestion mentions the tick. The load is right, and the ticket asks for no mark there. But the sheet then says that she discharges before she refuels at every call, and on those terms she could carry 1,400 t more than its "Greatest load".
- **Should an unticked call warn that the barge mustn't come first?** In "A shallow river", choose "Fill tanks" at Miller's Reach. The offer stays 34,501 t, with just the 0.50 m clearance under her keel there. If the barge came first, 32,751 t would be the most. Only the sheet's small print gives the order.
- **Should the ranking list a port that decides the split?** In "A shallow river" by tons, she reaches Miller's Reach with just her clearance, and its depth is why Tamsin Bay has to take 10,466 t. "What each limit allows" leaves Miller's Reach out, and lists the three ports that have over 2 m to spare.

## 2027-01-08, a second review, at b64c965

Two small bugs were found, in choosing a port by keyboard and in the suggested fuel stop. No offer was seen to be wrong for the voyage that the page held, and no saved work was lost. The code hasn't changed since the review above, so its bug and its questions still stand.

### What was tried

This looked where the review above didn't. Except for the model, all of it was on the built page, in Chromium.

- About 2,600 drawn clicks and keys over the forms, the chart, the suggestions, the timeline, Undo and Redo. At 527 points the answer, the findings and the open form were compared with a freshly loaded tab. All agreed, and nothing panicked.
- Back, with and without the browser's page cache; a restart of the browser; a frozen tab; storage that's full or blocked; and a save from the first version.
- Reordering calls by drag, tap and keys; typing in the port menus; and arrow keys, the wheel and Ctrl+Z in a number's field.
- Every moment of the five examples' side views, for the clearance, the reserve and the holds' total.
- Ten ports with "Fuel first" and tons at each, in the print layout and at 18 widths from 320 to 1,920 pixels. At 320 the cards' numbers don't all fit their fields, and at 1,024 and 1,050 the sheet's calls scroll sideways.
- A fuel stop on either leg of 5,760 three-port voyages, in a separate model.

### Bug: typing a port's name in a call's menu can choose another port

1. Open "Too much fuel", and then "Route".
2. Tab to the last call's port menu, which says "Cape Lantern". Don't open it.
3. Type `Tamsin` at an ordinary pace, and press Tab.

**The right answer:** the call is at Tamsin Bay, and the offer is 52,817 t. A plain menu in the same browser chooses Tamsin Bay for those keys, and so does this one if it's opened first.

**What it did:** the call went to Tamsin Bay, Amberly, Miller's Reach and then Saint Odile, where it stayed through a reload. The offer is 49,633 t, for Saint Odile. Each of the four is a step of Undo, so one Undo gives Miller's Reach and 24,215 t. The card does show the port that it ended at.

In "A closed hold", typing `Saint Odile` or `Halfway` in the same menu gives Amberly. So does `Cape Lantern` in Halfway Rock's menu in "A shallow river". `Northwick`, `Miller` and `Port Sorrel` came out right.

### Bug: a fuel stop that would lift the load isn't always suggested

1. Open "Too much fuel", and then "Route".
2. Change Cape Lantern to Redcliff, Halfway Rock to Cape Lantern, and Kestrel Sound to Halfway Rock.
3. Set Cape Lantern to "Discharge" and "No fuel". The offer is 61,420 t.

**The right answer:** "What would lift the load" lists a fuel stop that gains at least 169 t. README.md says that the suggestions are the best of each single change, "an added fuel stop" among them, and that each kind that helps is there at its best. Adding Saint Odile between Cape Lantern and Redcliff by hand, with "No cargo" and "Just enough", gives 61,589 t for 143 more miles.

**What it did:** it lists no fuel stop, though it does list slowing down, at 121 t for 2.6 days, and a swap, at 12 t.

It can also name a lesser stop. For Long Harvest with wheat, loading at Redcliff and Amberly with "Just enough" and discharging at Cape Lantern, it gives Kestrel Sound, at 309 t. Port Sorrel after Amberly gains 361 t. In the model, 326 of the 5,760 voyages missed a stop altogether, by up to 222 t, and 944 more got a lesser one.

The tests expect each port to be tried only where its detour is least, so the owner may want just that. README.md doesn't say so.

### For the owner to decide

- **Should "Stop for fuel" be suggested where she'd take none?** In "Too much fuel", change Cape Lantern to Saint Odile. The page suggests "Stop for fuel at Tamsin Bay", for 287 t and 8.7 more days. Once that's applied, her fuel there is 1,803 → 1,803 t. The load is right, but the whole gain comes from burning 287 t of fuel on a detour of 2,712 miles, and the suggestion doesn't say so.
