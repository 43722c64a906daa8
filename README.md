# Bulk Ship Voyage Fit

How much grain can this ship promise to carry? You choose a ship, a cargo, the ports, the speed and the fuel stops. The page finds the greatest load, names the hold, port or fuel choice that limits it, and shows the ship settling in the water at each call. The ships and ports are made up, so it's no guide to loading a real one.

## Starting it

The page runs in the browser, with no server. It's written in Stet, whose pages are experimental, and it has been tried only in Chromium. With Stet and Node 22.15 or later, run this in the project's folder, and open the address that it prints.

    stet run --watch

`stet test` runs the tests, `stet prove` proves the claims, and `stet release` writes the site to site/dist.

## Finding a voyage's greatest load

Start from one of the examples along the top, and change it under **Ship & cargo**, **Route** and **Speed & fuel**. The answer follows each change. Try this:

1. Click **Too much fuel**. Prairie Star carries wheat from Kestrel Sound to Cape Lantern, and can promise **60,000 t**, limited by **The load line**. The page adds that filling the tanks at Halfway Rock puts 1,706 t more fuel aboard than she needs.
2. Click **Route**. On Halfway Rock's card, set **Fuel** to **Just enough**. That fuel makes way for cargo, and the load rises to **61,706 t**.
3. On Cape Lantern's card, replace the **Depth** with 12, and press Enter. The greatest load is now **51,445 t**, limited by **Depth at Cape Lantern**, and the page gives the reason:

   > Arriving at Cape Lantern with 51,445 t of cargo, she draws 11.50 m in salt water. The port has 12.00 m, and 0.50 m must stay under her keel.

Press **Sail the voyage**, or drag along the timeline, to watch her rise as fuel burns and sink in fresh water. Below the ship you can see what each limit allows, apply a change that would lift the load, and print the preliminary voyage sheet.

## What is proved, and what is only tested

**The calculation is proved,** for every voyage that can be entered: the load fits, no greater load would, the fuel lasts, and all the cargo is delivered. The rules below are marked "Proved" where that's so, and you should take any other as only tested. Most proofs are claims on `fit` in site/src/rules/offer.stet, which promises.stet spells out.

The proofs take the tables of ships, holds, ports and water as given, and assume the simple ship that's described below. Those on entering a figure, the blame, the ranking, the side view's holds and how drafts compare hold whenever that code finishes, and it's only tested that it never panics.

**The page around the calculation is only tested.** No claim says that what you type reaches the voyage or is saved, or that the answer is written and drawn correctly. The tests are of three kinds:

- A separate, plain model sails randomly drawn voyages, which cover the whole range of every figure and reach each kind of offer and refusal that this fleet can get. The offer, the refusals, the ranking, the suggestions, the sheet, the side view and the words for a limit are compared with it.
- Drawn sessions of clicks and keys check the number fields, the kept figures, Undo and Redo against a plain record of what was entered.
- Worked examples check the rest, including the one above. The printed layout and the colors were only looked at.

## The rules

### The ship and her route

Tons are metric, and miles are nautical. Drafts and fuel are rounded up, and cargo is rounded down. The hull is treated as a box that floats level with no ballast, so trim and stability aren't worked out. The load line limits her weight, so its mark may go under in fresh water, and there are no seasonal zones.

A voyage has one cargo and two to ten different ports, and all its loading comes before any discharge. A port's depth is the depth of its water. The keel clearance comes off that, so set it to 0 if your figures are draft limits.

Proved:

- A leg is the straight line between its ports, to the nearest mile.
- A draft at a port is the least whole centimeter that floats the ship, her cargo and her fuel in its water. A lighter ship never floats deeper, and fresher water never floats her higher.

### The load

An order is optional. It's for 1 to 100,000 whole tons, with 0 to 20 whole percent more or less. Its least is rounded up, and its most down.

Proved:

- Every voyage gets an offer or a refusal. Working that out always ends, and never panics.
- The offered load is a whole number of tons, at least one, and within any order's range.
- On arrival at every port, at halfway (see "Fuel first") and on leaving, no hold has more than its volume or its floor allows, a closed hold has nothing, she's within her load line, and her draft plus the keel clearance is within the depth.
- Any larger load, with the same choices of fuel and the same shares or tons, breaks the limit that the offer names.
- If limits tie, the offer names the first of these: the order, what the loading ports have, what the discharging ports take, the holds, and then the limit that she meets first, with the load line before the depth.

### Dividing the cargo

Ports that do the same work divide the cargo by shares or by tons. By tons, each call that loads or discharges may have a least and a most, of 1 to 100,000 whole tons, and she still calls at a port that gets 0 t. What the loading ports have, or the discharging ports take, is their mosts added up, if each has one. A depth or the load line allows the cargo that it has room for, plus the mosts of the ports that are yet to load or have already discharged. If one of those has no most, it allows any load there.

Proved:

- The tons loaded and the tons discharged each add up to the load, and cargo moves only at calls that are set to move it.
- By shares, each of those calls moves its share, give or take less than a ton. By tons, each moves from its least to its most.
- By tons, no split that fits carries more than the offer, and a voyage is refused only if no split fits. A split fits if it loads before it discharges, and keeps to the reserve, the order, the holds, the calls' tons, the load line and every depth.
- No other split of the offered load that fits has more cargo aboard at any point. So she loads early and tops off, and lightens no more than she must.

### Fuel

The engine's daily burn goes with the cube of the speed, and nothing is burned in port. "Just enough" fuel reaches the next call that takes fuel, or the end, with the reserve. Spare fuel is what she has beyond that, or beyond the reserve as she arrives to refuel. It's taken to be the last fuel that came aboard, so several choices can share the blame for it. Shedding it may gain less cargo than its weight, if another limit is close.

Proved:

- In an offer, fuel is never below the reserve or above what the tanks hold, on any arrival or departure.
- A leg's burn is the least whole number of tons that covers its miles at the chosen speed, with the weather margin.
- Each call takes exactly the fuel that its choice says. "Just enough" leaves her short only if her tanks were full. If it takes any fuel, she has none to spare at the next fuel stop, or the end.
- Any spare fuel is blamed where a depth or the load line sets the load, leaves it short or has no room for the leasts. At a port that's too shallow for any load, it's blamed only if a load of one ton would pass without it.
- The blame adds up to all the spare fuel that's aboard there. It goes to the starting fuel or to fills that she has taken by then, each for no more than it brought. Every fill between a blamed choice and that point is blamed too, since it would put the fuel back.

Only tested: the page names the latest choice first, except that a fill that took nothing comes last, with no tons.

### Fuel first

She discharges before she refuels, and an offer relies on that, so she may be too deep if the barge comes early. To allow for it, tick "Fuel first". A call has that checkbox if it loads or discharges and isn't set to "No fuel", and it starts off. She then takes all of the call's fuel before any cargo moves. So at *halfway* she has the cargo that she arrived with and the fuel that she'll leave with. At a discharge that's her deepest, which can lower the offer even if the call gets 0 t, since she couldn't discharge there to make room. Halfway counts in the split, the refusals, the ranking and the blame too.

Proved:

- Ticking it never changes the fuel on any arrival or departure.
- A call whose checkbox is off or hidden limits her only as she arrives and as she leaves.

Only tested:

- Ticking it never lifts the load.
- A limit that's met at halfway is put as "Refueling first at" the port. If it sets the load at a loading call, it's put as she leaves.
- The side view gives the first half of the call to the fuel and the second to the cargo. If either doesn't move, the call plays and is told as an unticked one, and a limit at halfway is shown as she leaves.
- The sheet marks the call's fuel if she takes any, and its small print explains the mark.

### Refusals

Proved:

- A voyage is refused only for a fault that it has, which is one of these:
  1. It has no loading or no discharge, or has the two out of order.
  2. It has too much or too little fuel.
  3. Every hold is closed, or a limit leaves no room for one ton.
  4. A call's least is over its most.
  5. The leasts alone break a depth or the load line, while only some ports' cargo is aboard.
  6. The greatest load is under the order's least, or the loading or the discharging leasts added up.
- An early discharge, a shortage of fuel or a fault in the leasts is named where it first happens.
- A shortfall names the tightest limit and the largest of its three leasts, or the first of those in a tie, each with its exact tons.

Only tested: if a voyage has several kinds of fault, the first in that list is named.

### What each limit allows

Proved: each limit in this ranking allows exactly the tons beside it. The tightest of all is there, and comes first.

Only tested: each looser limit is there once, where it's tightest, unless it allows any load. By tons, even a port that she passes empty has a row, if all the ports that are yet to load or have discharged have mosts.

### Suggestions

The page tries single changes, and doesn't search for the best voyage. It tries another choice of fuel at one call, an added fuel stop, starting with the reserve or with full tanks, 2 knots slower, every hold of the present ship open, 0.30 m more at one port, two neighboring cargo calls swapped, another ship, and dividing by tons. An added fuel stop has "No cargo" and "Just enough", and names the call that it follows. Dividing by tons uses any leasts and mosts that the calls have kept.

Proved:

- Each suggestion's load is the exact offer for the voyage that it tried, and is more than the present one. The greatest comes first, and finding them never panics.
- She takes at least a ton at a suggested fuel stop. If any one stop, at any unused port on any leg, takes fuel and lifts the load, a stop is suggested that gives at least as much.
- A suggestion never changes the order, the work, share or tons of a call that loads or discharges, or any call's "Fuel first", and never goes back from tons to shares.

Only tested:

- The best of each kind that helps is suggested. In a tie the shorter voyage wins, and between fuel stops then the earlier leg, and then the port that's first in the menu.
- A suggestion makes just the change that it names, says whether that costs time at sea, and is the voyage that "Apply" gives you.

### The side view and the sheet

Proved: at every moment of the side view, the holds' tons add up to the cargo that it shows, and no hold has more than it can take.

Only tested:

- The holds are filled evenly. The side view exaggerates heights, and its round window magnifies her draft marks. Where it's small, as on a phone, the holds' tons and the depth limit are listed below it.
- A port's button shows her at her deepest there, and "To limit" where she meets her limit. The step buttons go by arrivals and departures.
- On the sheet, "Under keel" is the least of the whole call. A call that's set to move cargo by tons and gets none shows 0 t. The calls marked as the limit are the loading or the discharging ones if their mosts set the load, and none if the order does.
- A figure never wraps apart from its unit.

### Entering and keeping

Each port keeps the depth and water that you enter, each ship her closed holds, and each cargo its stowage factor, whether or not it's in use. These are the *kept figures*.

Proved:

- An offer uses the kept figures of its own ports, ship and cargo.
- Entering a figure changes that one and no other, and one that was never entered is the usual one.
- Changing the route changes no kept figure. Nor does a suggestion, except a depth or a ship's holds that it names.

Only tested:

- Nothing else changes a kept figure, except an example, Undo or Redo.
- A typed number counts once you press Enter or leave its field, and so does a blank where one is allowed. One that's half typed or turned down never changes the voyage, what's saved, or Undo.
- Typing a name in a card's menu, open or closed, chooses it. As in any menu, a pause of a second starts another name.
- A port's card shows its usual figures where its own differ, and the cargo list always shows the usual factors.
- A call keeps its work, share, tons, fuel choice and "Fuel first" when its port is changed, and while any of them is unused. A blank order keeps its percentage.

### Saving and Undo

Proved: a voyage that was saved by the page's first version keeps its figures.

Only tested:

- The whole voyage is saved in the browser with the kept figures, reaches other tabs, and follows Undo and Redo. Opening an example replaces all of it.
- Undo goes back as far as the last reload, or another tab's last change. A name that's typed in a menu is one step, and so is a drag of the speed slider or a run of keys on it.
- An older save opens with all that it had. If it has no order, division or "Fuel first", it gets no order, shares and no ticks.

It's checked as the page runs that a typed or saved figure is in its range, and that a route has two to ten different ports. A saved hold number that the ship doesn't have is ignored.

## The code

All of it is under site/src.

- **rules/** has the calculation, with no vars or views. Start at `fit` in offer.stet. limits.stet has the three stages at which each call weighs her, split.stet chooses the split by tons, and advice.stet finds the suggestions.
- **desk.stet** holds the voyage, and playback.stet the moment that's on show. ticks.stet lays the voyage out in time, and frames.stet gives the side view at each tick. words.stet, story.stet and sheet_rows.stet put the answer in words.
- **views/** draws the page, each file with its styles beside it. A new number field should be a `NumberInput`, or work as `TonsInput` does if it may be blank, since a plain `on.change` can save a blank before it's entered.
- **A file's tests are beside it,** so a rule of the page is tested with the view that shows it. helpers.tests has the steps that they share, and notebook.tests a drawn session over the whole page. rules/samples.tests draws voyages, and rules/model.tests is the model. Keep the model and the spec functions apart from the code that they check, however alike they look.

Of Stet's own parts, the page uses the look, icons, tabs, menus, data_table, sortable and undo. It leaves combobox, since ten ports fit in a plain menu, and zoomable and panes, since the chart and the ship are meant to be seen whole. It leaves dialog and toasts, since a change shows at once and Undo takes it back. It leaves tooltips and shortcuts, since the hints are written beside the fields and there are few commands.
