# Bulk Ship Voyage Fit

How much grain can this ship promise to carry? This page finds the greatest load for a voyage, names the hold, port or fuel choice that limits it, and shows the ship settling in the water at each call. It runs in the browser, with no server. The ships and ports are made up, so it's no guide to loading a real one.

It's written in Stet, whose pages are experimental. It has been tried only in Chromium.

    stet run --watch    # serves it, and needs Node 22.15 or later
    stet test           # runs the tests, many of them in Chromium
    stet prove          # proves the claims
    stet release        # writes the site to site/dist

## Using it

1. Start from an example along the top. Each shows a different way in which the load is limited.
2. Choose the ship, holds, cargo and any order; the ports, with each one's depth, water, refueling and share or tons; and the speed and fuel reserve. A typed number counts once you press Enter or leave its field, and so does a blank where one is allowed. One that's half typed or turned down never changes the voyage, what's saved, or Undo. Typing a port's name in a call's menu, open or closed, chooses it as one step of Undo. As in any menu, the browser takes a pause of a second for the start of another name.
3. Press **Sail the voyage**, or drag along the timeline, to watch her rise as fuel burns and sink in fresh water. The round window magnifies her draft marks. Where the drawing is small, as on a phone, the holds' tons and the depth limit are listed below it.
4. Below the ship, see what each limit allows, apply a change that would lift the load, and print the preliminary voyage sheet.

Each port keeps the depth and water that you enter, each ship her closed holds, and each cargo its stowage factor, whether or not it's in use. They apply whenever it comes back, and suggestions are worked out with them. One that you've never changed has its usual figures. A port's card shows those too where its own differ, and the cargo list always shows the usual factors. Changing a call's port keeps the call's work, share, tons, fuel choice and "Fuel first".

The voyage is kept in the browser, with all those figures, the order and the calls' tons, which reach other tabs and follow Undo and Redo. Opening an example replaces them with its own. Undo goes back as far as the last reload, or another tab's last change. Each drag of the speed slider is one step, and so is a run of keys on it.

## Orders, and dividing by tons

- A voyage may have an order of 1 to 100,000 whole tons, and 0 to 20 whole percent more or less. Its least is rounded up, and its most down. A blank means no order, and the percentage is then kept.
- A voyage divides its cargo by shares or by tons. By tons, each call that loads or discharges may have a least and a most, of 1 to 100,000 whole tons. They belong to the call, as its share does, and both kinds are kept while unused.
- The offer is the greatest load within every limit and the order. By tons, the page takes the split with the most cargo aboard at every point: she loads early and tops off, and lightens no more than she must. She still calls at a port that gets 0 t.
- Three limits win ties, in this order, ahead of the holds: the order's most, what the loading ports have, and what the discharging ports take. The last two are those ports' mosts added up, by tons, if each has one.
- By tons, a depth or the load line allows the cargo that it has room for, plus the mosts of the ports that are yet to load or already discharged. If one of those has no most, it allows any load there, and the ranking leaves it out. That goes for a port that she passes empty too, so it has a row if all those ports have mosts.
- A fault in the route or the fuel is refused first, and then a limit with no room for one ton. After those come:
  1. the first call whose least is over its most;
  2. the first depth or load line that the leasts alone break, while only some ports' cargo is aboard;
  3. a greatest load that's under the order's least, the loading leasts added up or the discharging leasts added up. The largest of those is named, and the first of them in a tie.
- In the last two, spare fuel is blamed at that limit, as for an offer.
- Suggestions keep to the order and the calls' tons, and never change them. "Divide by tons" uses any leasts and mosts that were kept.
- On the sheet, a call that's set to move cargo by tons and gets none shows 0 t. The calls marked as the limit are the loading or the discharging ones if their mosts set the load, and none if the order does.
- An example replaces all of these. A voyage that was saved without them opens by shares, with no order.

## Fuel first

- A call that loads or discharges, and whose fuel choice isn't "No fuel", has a "Fuel first" checkbox. It's off by default, in the examples and in older saves. It's saved with the call and kept while hidden, when it has no effect. Suggestions never change it.
- At such a call she takes all of its fuel before any cargo moves. That changes when the fuel comes aboard, and never how much.
- **It can lower the offer.** Halfway through the call she has the cargo that she arrived with and the fuel that she'll leave with. At a discharge that's her deepest, so the depth and the load line apply then too, in the offer, the split, the refusals, the ranking and the blame. A limit that's met there is put as "Refueling first at" the port.
- The side view gives the first half of the call to the fuel and the second to the cargo. The port's button and "To limit" go to halfway if that's where she's deepest or meets her limit. The steps still go from arrival to departure.
- The sheet marks that call's fuel, and its "Under keel" is the least of the whole call, which may be at halfway.
- If she takes no fuel there, the call plays and reads as if it were off.
- A call that gets 0 t plays as if it were off, but if it takes fuel the sheet still marks it. At a discharging call that can lower the offer, since she couldn't discharge there to make room for the fuel. The limit is then put as "Refueling first at" the port, and the side view shows it as she leaves.
- A voyage that has it off at every call gets the same answer as before there was such a choice.

## The rules, and how they're checked

**Proved,** for every voyage that can be entered. Most of these are the claims on `fit` in site/src/rules/offer.stet, which promises.stet spells out.

The load:

- Every voyage gets an offer or a refusal. Working that out always ends, and never panics.
- The offered load is a whole number of tons, and at least one.
- On arrival at every port, once any early fuel is aboard, and on leaving, no hold has more than its volume or its floor allows, a closed hold has nothing, the ship is within her load line, and her draft plus the keel clearance is within the entered depth.
- Each of those drafts is the least whole centimeter that floats the ship, her cargo and her fuel in that port's water. A lighter ship never floats deeper, and fresher water never floats her higher.
- At every moment of the side view, the holds' tons add up to the cargo that it shows, and no hold has more than it can take.
- The tons loaded and the tons discharged each add up to the load. Cargo moves only at ports that are set to move it, and by shares each of them moves its share, give or take less than a ton.
- Any larger load, with the same choices of fuel and the same shares or tons, breaks the limit that the offer names.
- If limits tie, the offer names the order, the loading ports, the discharging ports or the holds, in that order, or else the one that she meets first, with the load line before the depth.

The order and the tons:

- An offer is within the order's range. By tons, each call that loads or discharges moves from its least to its most.
- By tons, no split that fits carries more than the offer, and a voyage is refused only if no split fits. A split fits if it loads before it discharges, and keeps to the reserve, the order, the holds, the calls' tons, the load line and every depth.
- No other split of the offered load that fits has more cargo aboard at any point.

The fuel:

- Fuel is never below the reserve or above what the tanks hold, on any arrival or departure.
- A leg is the straight line between its ports, to the nearest mile. Its burn is the least whole number of tons that covers those miles at the chosen speed, with the weather margin.
- Each call takes exactly the fuel that its choice says. "Just enough" leaves her short only if her tanks were full. If it takes any fuel, she has none to spare at the next fuel stop, or the end.
- Any spare fuel is blamed where a depth or the load line sets the load, leaves it short or has no room for the leasts. At a port that's too shallow for any load, it's blamed only if a load of one ton would pass without it.
- The blame adds up to all the spare fuel that's aboard there. It goes to the starting fuel or to fills that she has taken by then, each for no more than it brought. Every fill between a blamed choice and that point is named too, since it would put the fuel back.

Fuel first:

- Ticking it at any calls leaves the fuel on every arrival and departure as it was.
- At a ticked call that loads or discharges, the cargo that she arrives with and the fuel that she leaves with are together within the depth and the load line.
- An unticked call limits her only as she arrives and as she leaves. That the rest of the answer is as it was before is only tested, by the older examples and the model.

The entered figures, which are the ports' depths and waters, the closed holds and the stowage factors:

- An offer uses the figures that are kept for its own ports, ship and cargo.
- Entering a figure changes that one and no other, and one that was never entered is the usual one.
- Changing the route changes no figure. A suggestion changes none either, except a depth or a ship's holds that it names.
- A voyage that was saved by the page's first version keeps its figures. That the rest of it is kept is only tested.

Refusals and advice:

- A voyage is refused only for a fault that it has: no loading or no discharge, the two out of order, too much or too little fuel, every hold closed, a limit that leaves no room for one ton, a least over its most, leasts that break a limit by themselves, or a greatest load that falls short. Which is named, if it has several kinds, is only tested.
- An early discharge, a shortage of fuel or a fault in the leasts is named where it first happens. A shortfall names the largest least that has to be met and the tightest limit, each with its exact tons.
- Each limit in the ranking allows exactly the tons beside it. The tightest of all is there, and comes first. That the looser ones are all there, each where it's tightest, is only tested.
- Each suggestion's load is the exact offer for the voyage that it tried, and is more than the present one. The greatest comes first, and finding them never panics. That "Apply" gives you that same voyage is only tested.
- She takes at least a ton at a suggested fuel stop. If any one stop with "Just enough", at any unused port on any leg, takes fuel and lifts the load, a stop is suggested that gives at least as much. How ties are broken is only tested.
- A suggestion never changes the order, the work, share or tons of a call that loads or discharges, or any call's "Fuel first", and never goes back from tons to shares.

**Where the proofs stop:**

- They take the tables of ships, holds, ports and water as given, and treat a hull as a box that floats level.
- They take it that she discharges before she refuels, unless the call has "Fuel first". If the barge comes first at an unticked call, she may be too deep.
- They cover the calculation, and not the page around it. No claim says that what you type reaches the voyage or is saved, or that the page writes and draws the answer correctly.
- The rules on entering a figure, the blame, the ranking, the side view's holds and how drafts compare hold whenever that code finishes. That it never panics is only tested.

**Only tested.** A separate plain model sails generated voyages, which cover the whole range of every figure and reach each kind of offer and refusal that this fleet can get. A third of them have an order or calls' tons drawn too, and another third have "Fuel first" at some calls, most of those with terms as well. Besides the offer and its split, these are compared with it:

- that the three refusals for an order or tons come after the others, and in their order;
- that the ranking has each of the looser limits once, where it's tightest;
- that a suggestion makes just the change that it names, and that each kind of change that helps is there at its best and shortest;
- whether a change costs any time at sea;
- which calls play and are marked as fuel first, and what moves in each half;
- the figures of the speed table and the sheet, those of the side view at each call, at halfway and at the limit, and the words for a depth, the load line, a shortfall or a port that's too shallow.

On the same voyages, giving up each blamed choice in turn has to lighten her by just its tons, and "Fuel first" must never lift the load. The sheet's load has to be the greatest if the fuel comes first at just the calls that it marks, and the reason has to name the early fuel if unticking the call that limits her would lift the load. Undo and Redo are compared with a plain list, over one drawn series of changes. Drawn voyages also test that each blamed choice is named in the right words, that an older save opens with the same answer, and that no figure can wrap apart from its unit.

An entered figure should change only when you change it, apply a suggestion that names it, open an example, or use Undo or Redo. That the page's controls keep to this is tested against a notebook, over three drawn sessions with reloads and a second tab.

That a number or a blank counts only at Enter or on leaving, and only if it's good, is tested by a drawn session of keys in each of "At least", "At most", "Order" and "Reserve". Every name in a card's menus is typed a key at a time, with the menu open and closed.

Worked examples test the rest: how evenly the holds are filled, editing the route, the other words and the drawings, and the page's fields, playback and saving, with another tab too.

**Checked as the page runs:** a typed or saved figure has to be in its range, and a route has to have two to ten different ports. A saved hold number that the ship doesn't have is ignored.

The printed layout and the colors were only looked at.

## The rules where the brief is silent

- Tons are metric, and miles are nautical. Legs are straight lines on the chart.
- A voyage has one cargo and two to ten different ports. All the loading comes before any discharge, and ports that do the same work divide it by their shares, or by tons.
- A port's depth is the depth of its water. The keel clearance comes off that, so set it to 0 if your figures are draft limits.
- The load line limits her weight, so its mark may go under in fresh water. There are no seasonal zones.
- She floats level, with no ballast. Trim and stability aren't worked out, and the side view exaggerates heights.
- The engine's daily burn goes with the cube of the speed. Nothing is burned in port.
- She discharges before she refuels, except at a call with "Fuel first", and the sheet says so. An offer allows only for the order that's chosen.
- "Just enough" fuel reaches the next call that takes fuel, or the end, with the reserve, if the tanks can hold that much.
- Spare fuel is what she has beyond that, or beyond the reserve as she arrives to refuel. It's taken to be the last fuel that came aboard, so several choices can share the blame, the latest first. A fill that took nothing is named last, with no tons. Shedding it may gain less cargo than its weight, if another limit is close.
- The suggestions are the best of each of these single changes, and no search for the best voyage: another choice of fuel at one call, an added fuel stop, starting with the reserve or with full tanks, 2 knots slower, every hold of the present ship open, 0.30 m more at one port, two neighboring cargo calls swapped, another ship, and dividing by tons. If two of a kind give the same load, the shorter voyage wins.
- An added fuel stop has "No cargo" and "Just enough". Every unused port is tried on every leg, and only the stops at which she takes at least a ton compete. The greatest load wins, then the shorter voyage, then the earlier leg, and then the port that's first in the menu. The suggestion names the call that it follows, and "Apply" puts it there.
- Drafts and fuel are rounded up, and cargo is rounded down.

## The code

site/src/rules has the calculation, with no vars or views. There limits.stet has the three stages at which each call weighs her, figures.stet keeps what was entered for each port, ship and cargo, and voyage_v1.stet converts an older save. terms.stet has the order and the ports' totals, parcels.stet adds up the calls' tons, and split.stet chooses the split by tons, which lightest.stet helps to prove. desk.stet holds the voyage, and playback.stet the moment that's on show. site/src/views draws them, each file with its styles beside it. A number's field that may be blank should work as `TonsInput` does, since a plain `on.change` can save a blank before it's entered.

Of Stet's own parts, it uses the look, icons, tabs, menus, data_table, sortable and undo. These might have fitted, and were left:

- combobox, since ten ports fit in a plain menu;
- zoomable and panes, since the chart and the ship are meant to be seen whole;
- dialog and toasts, since a change shows at once and Undo takes it back;
- tooltips and shortcuts, since the hints are written beside the fields, and there are few commands.
