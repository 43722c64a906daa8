# Reviews

## 2027-01-08, at 727d22d

One small bug was found, in typing. No offer was wrong for the voyage that the page held.

### What was tried

All of it was on the built page, in Chromium.

- 1,500 drawn voyages of two to ten ports, by shares and by tons, with orders and "Fuel first", against a separate model written for this review. The 928 offers, their sheets' call rows, their readings at halfway and the top of their rankings all agreed, and the model refused the other 572 too. In 854 of the voyages a suggestion was applied, and each gave the load that it said and left the ticks alone. None panicked, or took over 60 ms to draw.
- Numbers that were blank, out of range, too fine, mistyped or written with a comma, and a half-typed depth followed by a click on ten different controls.
- Double clicks on Apply and Remove, two tabs, an example and Undo, a reload, a save cut short, a refusal during playback, a phone's width, and printing in light and dark mode.

### Bug: after a mistyped entry, Backspace erases the order or a call's tons before anything is entered

1. Open "A shallow river", then "Route", and choose "By tons".
2. In "At most" at Tamsin Bay, type 8000 and press Enter. The offer is 35,600 t.
3. Type `e` after it, and press Tab. The page says "Please enter a number", and rightly puts 8000 back.
4. Double-click the 8000, and press Backspace. Don't leave the field.
5. Type 700000, and press Tab. The page says that it must be at most 100000.

**The right answer:** the most stays 8,000 t and the offer 35,600 t. README.md says that a typed number counts once you press Enter or leave its field, and the only two entries after step 2 were turned down. That's what happens without step 3.

**What it did:** at step 4 it erased the most and saved that, and the offer rose to 38,066 t. After step 5 the field is blank, and stays so through a reload. The notice speaks only of the number that was turned down. Undo brings the 8,000 t back, until a reload. With a good 7000 at step 5, the blank is left as a step of its own, so Undo goes to no most and 38,066 t.

"Order" does the same: 24000 is erased, and the offer goes from 24,000 t to 34,501 t. A `-` or `5-6` in place of the number at step 3 also sets it off. It didn't happen with Ctrl+A or Shift+Tab in place of the double click, or in a depth's field.

### For the owner to decide

README.md gives each of these, so they aren't counted as bugs.

- **Should the answer say so when "Fuel first" costs cargo at a call that gets 0 t?** In "A shallow river" by tons, set Tamsin Bay to 10.20 m and "Fill tanks", and Miller's Reach to 12 m. Ticking Tamsin Bay takes the offer from 34,687 t to 33,287 t. The reason reads "Leaving Tamsin Bay", and neither it, the sheet nor a suggestion mentions the tick. The load is right, and the ticket asks for no mark there. But the sheet then says that she discharges before she refuels at every call, and on those terms she could carry 1,400 t more than its "Greatest load".
- **Should an unticked call warn that the barge mustn't come first?** In "A shallow river", choose "Fill tanks" at Miller's Reach. The offer stays 34,501 t, with just the 0.50 m clearance under her keel there. If the barge came first, 32,751 t would be the most. Only the sheet's small print gives the order.
- **Should the ranking list a port that decides the split?** In "A shallow river" by tons, she reaches Miller's Reach with just her clearance, and its depth is why Tamsin Bay has to take 10,466 t. "What each limit allows" leaves Miller's Reach out, and lists the three ports that have over 2 m to spare.
