# Bulk Ship Voyage Fit

How much grain can this ship promise to carry? This page finds the greatest load for a voyage, names the hold, port or fuel choice that limits it, and shows the ship settling in the water at each call. It runs in the browser, with no server. The ships and ports are made up, so it's no guide to loading a real one.

It's written in Stet, whose pages are experimental. It has been tried only in Chromium.

    stet run --watch    # serves it, and needs Node 22.15 or later
    stet test           # runs the tests, many of them in Chromium
    stet prove          # proves the claims
    stet release        # writes the site to site/dist

## Using it

1. Start from an example along the top. Each meets a different kind of limit.
2. Choose the ship, holds and cargo; the ports, with each one's depth, water and refueling; and the speed and fuel reserve. A typed number counts once you press Enter or leave its field.
3. Press **Sail the voyage**, or drag along the timeline, to watch her rise as fuel burns and sink in fresh water. The round window magnifies her draft marks.
4. Below the ship, see what each limit allows, apply a change that would lift the load, and print the preliminary voyage sheet.

The voyage is kept in the browser. Undo goes back as far as the last reload, or another tab's last change.

## The rules, and how they're checked

**Proved,** for every voyage that can be entered. These are the claims on `fit` in site/src/rules/offer.stet, most of which promises.stet spells out.

- The offered load is a whole number of tons, and at least one.
- On arrival at every port and on leaving it, no hold has more than its volume or its floor allows, the ship is within her load line, and her draft plus the keel clearance is within the entered depth.
- Each of those drafts is the least whole centimeter that floats the ship, her cargo and her fuel in that port's water.
- Fuel is never below the reserve or above what the tanks hold, on any arrival or departure.
- The tons loaded and the tons discharged each add up to the load. Cargo moves only at ports that are set to move it.
- Any larger load, with the same choices of fuel and shares, breaks the limit that the offer names.
- A voyage is refused only for a fault that it has: no loading or no discharge, the two out of order, too much or too little fuel, or a limit that leaves no room for one ton.

It's also proved that a lighter ship never floats deeper, and that fresher water never floats her higher.

The proofs cover calls that return. That the calculation never panics is only tested.

**Only tested:**

- What the claims take as given: each leg's distance and fuel burn, how much fuel "just enough" is, how shares divide the load, which holds are closed, and which figures belong to an arrival or a departure. These are tested on worked examples. A separate plain model also sails generated voyages, and has to carry the offered load and fail with one ton more.
- The ranking of the other limits, the suggestions, and the fuel choice that's blamed for spare fuel. The suggestions try a fixed set of single changes, and don't search for the best voyage.
- The words, figures and drawings that the page shows, and its playback, saving and Undo.

The printed layout and the colors were only looked at.

## What was decided where the brief is silent

- Tons are metric, and miles are nautical. Legs are straight lines on the chart.
- A voyage has one cargo and two to ten different ports. All the loading comes before any discharge, and ports that do the same work divide it by their shares.
- A port's depth is the depth of its water. The keel clearance comes off that, so set it to 0 if your figures are draft limits.
- The load line limits her weight, so its mark may go under in fresh water. There are no seasonal zones.
- She floats level, with no ballast. Trim and stability aren't worked out, and the side view exaggerates heights.
- The engine's daily burn goes with the cube of the speed. Nothing is burned in port, and she discharges before she refuels.
- "Just enough" fuel reaches the next call that takes fuel, or the end, with the reserve, if the tanks can hold that much.
- The suggestions are the best of each of these single changes, and no search for the best voyage: another choice of fuel at one call, an added fuel stop, starting with the reserve or with full tanks, 2 knots slower, every hold open, 0.30 m more at one port, two neighboring cargo calls swapped, and another ship.
- Drafts and fuel are rounded up, and cargo is rounded down.

## The code

site/src/rules has the calculation, with no vars or views. desk.stet holds the voyage, and playback.stet the moment that's on show. site/src/views draws them, each file with its styles beside it.

Of Stet's own parts, it uses the look, icons, tabs, menus, data_table, sortable and undo. These might have fitted, and were left:

- combobox, since ten ports fit in a plain menu;
- zoomable and panes, since the chart and the ship are meant to be seen whole;
- dialog and toasts, since a change shows at once and Undo takes it back;
- tooltips and shortcuts, since the hints are written beside the fields, and there are few commands.
