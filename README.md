# Typhoon Drill Timeline

A tabletop drill for a village committee with one truck and two boats. Sketch the village, keyframe
an imaginary storm and place trips on each vehicle's track. The page shows routes closing, tries
earlier and wider storms, and lists who is stranded and the last moment at which each neighborhood
can set out. It's a rehearsal with a very simple wind, and not a forecast.

It's written in Stet, whose pages are experimental. It has been tried only in Chromium.

    stet run --watch    # serves it at http://127.0.0.1:8080
    stet test           # needs Node 22.15 or later, and Chromium
    stet prove
    stet release        # writes the site to site/dist

## Using it

It opens with an example whose plan works for the storm as drawn, and fails in the three worse ones.

- **Watch.** Press play, or drag the playhead.
- **Sketch.** The tools beside the map add neighborhoods, shelters and routes. Click anything to
  edit it. The coast is drawn round whatever you sketch, and is only scenery.
- **Draw the storm.** Dragging its eye or its edge sets a keyframe at the playhead.
- **Plan.** Press + on a track, or double-click it, and drag trips in time. *Suggest a plan* looks
  for a plan that strands fewer people, though it may miss the best one.
- **Test it.** Choose one of the four storms to see it on the map. *Briefing* sets them side by
  side, on a sheet to print.

The browser keeps one drill, and the menu under its name saves it to a file or opens another.

## The rules

The brief gives three:

1. A trip succeeds only if each stretch stays open for the whole time that the vehicle is on it.
2. Every resident is always at home, aboard a vehicle or in a shelter.
3. No vehicle or shelter takes more people than it holds.

Where it's silent, the page decides as follows.

- **Time.** A drill runs from 10:00 to 18:00, in whole minutes. Anyone who isn't in a shelter by
  then is stranded.
- **Wind** falls evenly from the eye to the storm's edge. A route closes in the first minute in which
  the wind on any part of it reaches its limit.
- **A closed route stays closed.** Otherwise the "latest departure" could be one that's after the
  storm has gone over the houses.
- **Drivers** take the quickest way that will stay open under the storm that's being tried, as if
  they knew what was coming. If there's none, the trip fails where the usual way closes. A vehicle
  that's caught on a route, or cut off after setting out for the shelter, stays there with its
  passengers. One that's turned back before that can make its next trip.
- **A trip** waits for the one before it, goes to one neighborhood, waits there if it's told to,
  boards for 10 minutes and goes to one shelter. Families board whole and in their listed order, if
  there's room for them aboard and in the shelter. Nobody changes vehicles.
- **The latest workable departure** is for a neighborhood's last load. It needs a vehicle that could
  have come from its base by then, and a shelter that the plan leaves room in. Both have to hold the
  largest family that any vehicle there could. If the vehicle would have to come early and wait, the
  lists say so. Whether it's busy with another trip isn't asked here, but does count toward who is
  stranded.

## What's proved

These are claims in site/src/rules, which `stet prove` proves for every input.

- **Closing** (weather.stet). A route is open only in minutes when its wind is under its limit, and
  doesn't close before the wind has reached that. Working out the wind is only tested.
- **Trips** (travel.stet, journey.stet, rehearsal.stet). Given its way and the closing times, a trip
  succeeds exactly when every stretch is open for every minute that the vehicle is on it, and no
  other trip counts as an arrival. Choosing the way, giving each stretch its route's closing time,
  and putting trips and arrivals in order are only tested.
- **People** (roll.stet). The roll starts with every family at home, and never gains or loses one.
  Its type allows a family to be only at home, aboard or in a shelter. No vehicle or shelter is ever
  over its limit, and boarding leaves behind no family that would have fitted.
- **The stranded** (rehearsal.stet) are exactly the families that the final roll doesn't have in a
  shelter. The reasons that are given for them are only tested.
- **The last minute to leave** (latest.stet). For one vehicle's routes and a list of shelters, the
  way that's found gets through at that minute and at any earlier one, and no way does any later.
  Which vehicles and shelters count, and taking the latest of them, are only tested.
- **Keyframes** (storm.stet) are always in order, with at most one in any minute.

## What's only tested

Besides what's named above, that's the suggested plans, editing, undo, saving, and all that the page
draws. Generated tests compare the searches with trying every way, check each vehicle against the
wind minute by minute, and check that a worse storm never gives more time. Page tests read back the
figures, lists and positions for a small village that was worked out by hand, and try interrupted
drags, bad entries, damaged files, a full store, two tabs and a phone's screen.

## The code

In site/src, rules/ has the model, with no vars or views. state/ has the open drill and what's being
done to it. map/, timeline/, inspector/ and report/ are the views, and drawing/ makes the coast and
the clouds. saved/, at the top, records the layout of a saved drill.

It uses Stet's look, icons, zoomable, sortable and its dragging, data_table, undo, uploads, dialog,
menus, toasts, tooltips and shortcuts. It leaves out three parts that might have fitted:

- **panes**, since the timeline's height comes from its tracks, and on a phone the side panel has to
  go below it on a page that scrolls.
- **tabs**, since the four storms change the whole page and not one panel.
- **data_table in the side panel**, whose departures are a short list of buttons. The briefing's
  tables do use it.
