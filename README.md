# Typhoon Drill Timeline

A tabletop drill for a village committee with one truck and two boats. Sketch the village, keyframe
an imaginary storm and place trips on each vehicle's track. The page shows routes closing, tries
earlier and wider storms, and lists who is stranded and the last moment at which each neighborhood
can set out. It's a rehearsal with a very simple wind, and not a forecast.

It's written in Stet, whose pages are experimental. It has been tried only in Chromium.

    stet run --watch    # serves it at http://127.0.0.1:8080
    stet test           # needs Node 22.15 or later, and Chromium
    stet prove
    stet release        # writes the site to site/dist

## Using it

It opens with an example whose plan works for the storm as drawn, and fails in the three worse ones.

- **Watch.** Press play, or drag the playhead.
- **Sketch.** The tools beside the map add neighborhoods, shelters and routes. Click anything to
  edit it. With a keyboard, a button above the map adds the place or bend, and the arrow keys move
  it. The coast is drawn round whatever you sketch, and is only scenery.
- **Draw the storm.** Dragging its eye or its edge sets a keyframe at the playhead.
- **Plan.** Press + on a track, or double-click it, and drag trips in time. Moving one changes no
  other's start, but to keep it waiting behind. *Suggest a plan* looks for a plan that strands fewer
  people, though it may miss the best one.
- **Change vehicles.** Tick "Only for waiting" in a shelter's panel. Boats can land families there
  for the truck to take on, or the other way round. It's drawn with an hourglass and a dashed edge.
- **Start in a shelter.** For a family that goes there the evening before, choose the shelter under
  "Starts in", in its neighborhood's panel.
- **Test it.** Choose one of the four storms to see it on the map. *Briefing* sets them side by
  side, on a sheet to print.

The browser keeps one drill, and the menu under its name saves it to a file or opens another. An
entry in the side panel is saved on Enter or when its field is left. If the saved drill can't be
read, the page shows the example and a warning, with a button that saves the damaged text to a file,
exactly as it is. The menu has that button too, for as long as the browser keeps the text. Of two
damaged drills, it gives the newer.

## The rules

The brief gives three:

1. A trip succeeds only if each stretch stays open for the whole time that the vehicle is on it.
2. Every resident is always at home, aboard a vehicle or in a shelter.
3. No vehicle or shelter takes more people than it holds.

Where it's silent, the rules are as follows.

- **Time.** A drill runs from 10:00 to 18:00, in whole minutes. Anyone who isn't in an ordinary
  shelter by then is stranded. The day and the boarding time are fixed.
- **Wind** falls evenly from the eye to the storm's edge. A route closes in the first minute in
  which the wind on any part of it reaches its limit.
- **A minute's strongest wind** is the most that the storm brings at any one moment of it, with the
  position, radius and wind that it has at that moment. In whole km/h, the page may overstate that
  by 1 at most, and never understates it. So a route is never open once the wind has reached its
  limit, and never closes before the wind has come within 1 km/h of it.
- **A closed route stays closed.** Otherwise the "latest departure" could be one that's after the
  storm has gone over the houses.
- **Drivers** take the quickest way that will stay open under the storm that's being tried, since
  they know which storm is coming. If there's none, the trip fails where the usual way closes. A
  vehicle that's caught on a route, or cut off after setting out for the shelter, stays there with
  its passengers. One that's turned back before that can make its next trip.
- **A vehicle's base** is where it starts. If that loses its last route, the vehicle is moved to a
  place that has one. If no place has, it stays where it is on the map, even after a reload, and
  still starts there if the next route that it can use touches that place.
- **Whenever an edit gives a vehicle another base,** or its first, the page says where. Undo, Redo
  and replacing the whole drill don't.
- **A trip** waits for the one before it, goes to one neighborhood or waiting shelter, waits there
  if it's told to, boards for 10 minutes and goes to one shelter. Families board whole, if there's
  room for them aboard and in the shelter. At home they board in their listed order.
- **A family starts at home or in an ordinary shelter.** One that starts in a shelter is there from
  10:00 on, in every storm, and needs no vehicle or route. Trips pass it over, and a suggested plan
  never changes the choice. The briefing lists it under "Already in shelter", and its shelter's
  panel counts it apart from those that the plan brings.
- **It takes up its places in that shelter,** for its own neighbors too. The third rule above still
  holds, so a change that would start more people in a shelter than it holds is refused, and the
  page says why. That goes for choosing the shelter, making the family larger and making the shelter
  smaller. A file with such a shelter isn't opened.
- **If its shelter is removed or ticked "Only for waiting",** it starts at home again, in the same
  step of Undo, and the page says how many families do. Unticking doesn't send them back.
- **A waiting shelter** is one that's ticked "Only for waiting". Families change vehicles there, and
  nowhere else. Nobody is safe before reaching an ordinary shelter, and nobody leaves one. Any
  vehicle may bring families or pick them up, but a pick-up goes to an ordinary shelter. Trips that
  the checkbox makes impossible are removed, in the same step of Undo, and the page says how many.
- **A pick-up at a waiting shelter** takes only families that had arrived when its boarding began,
  in order of arrival. Ties go to those that came by the truck, Boat 1 and Boat 2, and then by
  listed order. Its panel names those that arrive later, up to the very minute in which it leaves.
- **A family holds its place** in a waiting shelter from when it leaves home until it leaves again
  or is stuck, and holds none in an ordinary shelter until it sets out for one. Within a minute,
  pick-ups at waiting shelters come before those at homes.
- **The latest workable departure** is for a neighborhood's last load. It needs a vehicle that could
  have come from its base by then, and a shelter that the plan doesn't fill with other
  neighborhoods. Both have to hold the largest family that can travel from there, and smaller
  families get no time of their own. Among equally late departures, one is preferred whose shelter
  has room for everyone there who can travel. If no family can travel, there's no time to
  give, and until families are entered, the time is for one person.
- **A last departure is for those who start at home,** and so are its warnings and the number of
  people beside it in the briefing. If all of a neighborhood's families start in shelters, the time
  is for one person. It's still listed and has its flag, but the map shows no tag.
- **A last departure ends in an ordinary shelter, and may change once,** between a boat and the
  truck, at a waiting shelter. A family can travel if some way, with a change or without, has seats
  for it throughout. Both vehicles and both shelters have to hold the largest that can, and the
  waiting shelter is taken to be empty. Among equally late departures, room for everyone in the
  ordinary shelter comes first, and then not changing. Both legs are given in full, with the arrival
  at the waiting shelter and the last minute to leave it.
- **A waiting shelter has its own last departure,** with no further change, as if the families that
  the plan brings there as drawn lived there. Those include any that it then takes on. Its tag shows
  only while someone waits. If the plan brings nobody, its time is for one person. A village that
  has one gets a third row of flags.
- **Each last departure takes its vehicles to be free,** and to come from their bases, so two may
  need the same one. The list, the briefing and a place's panel say so. A busy vehicle does count
  toward who is stranded.
- **The lists say what a departure depends on:** its vehicle, shelter and way, and if the vehicle
  would have to come early and wait, the last minute at which it can leave its base. They name its
  way in from there just when a calm day's quickest way wouldn't get through, and where several are
  equally quick, when any of them wouldn't. They say when the shelter can't take the whole
  neighborhood, and name any family that can't travel. "Cut off" and "No room" are about the largest
  family too, so they give its size, and say when smaller ones may still get out.
- **A time's tag and flag carry a warning mark** just when the list warns of its shelter's room or
  of a family that can't travel, under the storm that's shown. The mark gives the same words, and
  stays through the countdown and after it. "Cut off", "No room" and "No route" aren't times, and
  have no mark.
- **A driver who follows the briefing's ways for a storm** makes every trip that succeeds in it, and
  every last departure, without meeting a closed route.
- **The briefing gives both ways of each trip that succeeds** as drawn. Under each worse storm,
  "Detours" lists every trip that succeeds there by other routes, or that succeeds only there.
- **Under each worse storm, it lists every trip that fails there,** even one that also fails as
  drawn, or says that none does. It gives the vehicle, the planned start, the pick-up and what
  happens, in the words of the trip's panel. A trip that arrives empty hasn't failed.
- **If a trip is called off and a later one succeeds,** the briefing says for that storm how far the
  vehicle goes, by which way, and when its next trips start. Their ways begin where it stopped.
- **A way is given by every place that it passes.** Where a road and a bridge join the same two
  places, it says which is taken. The words rely on places having different names, which isn't
  enforced.
- **A trip's panel gives its way in and its way out,** each as far as the vehicle gets.
- **A suggested plan** uses waiting shelters only if that strands fewer people, and as drawn, takes
  on to an ordinary shelter everyone whom it brings to one. It plans each load through to an
  ordinary shelter before the next, so it doesn't try gathering everyone at a waiting shelter first.
- **A new trip** is a pick-up if the plan leaves people waiting, under the storm that's shown, where
  that vehicle could fetch them and go on to an ordinary shelter. From a neighborhood, it goes to a
  waiting shelter only if no ordinary one in reach has room. A trip that's changed to pick up at a
  waiting shelter, and was going to one, goes to the nearest ordinary one. A new trip goes
  to a neighborhood whose families all start in shelters only if the vehicle can serve no other.
- **A trip's block** shows at least three letters of its pick-up's name, or none.
- **Delete and Backspace** remove what's selected. After a click or a Tab into the side panel, they
  only edit text, until the map, its tools or the timeline is next pressed or gets the focus.
- **When a place is removed,** by a key, its button or Redo, the page says which, how many families,
  routes and trips went with it, and that Undo brings them back. It doesn't when Undo takes back a
  place that was just added, or when the whole drill is replaced.
- **A swipe that scrolls the page** leaves the drill and the playhead as they were, and adds no step
  to Undo, whichever slider it starts on. A tap or a sideways drag sets the slider.
- **An entry that's still being typed** may be lost on a reload.

## What's proved

These are claims in site/src/rules, which `stet prove` proves for every input. They hold for the
drill's own village and trips, under each of the four storms (outlook.stet).

They all take the page's wind and travel times as given. Working those out is only tested, and that
includes the wind's limit of 1 km/h, and making the storm earlier or wider.

- **Closing** (weather.stet, network.stet). A route is open only while its wind is under its limit,
  and doesn't close before the wind has reached that. No vehicle moves along a closed route, even on
  a trip that fails, but one that's caught stays out on the route, in the wind. The truck uses only
  roads and bridges, and the boats only crossings.
- **Trips** (travel.stet, journey.stet). Each trip is tried once, as soon as it's due and its
  vehicle is free. Unless the vehicle is stuck or has no base, the trip succeeds exactly when some
  way to the pick-up, and some way on to the shelter, stay open while the vehicle is on them. It
  takes the quickest such ways. Where and when a trip fails, and whether the vehicle is stuck or
  turned back, are only tested.
- **People** (roll.stet). Each family is always at home, aboard one vehicle or in one shelter, and
  none is gained or lost. No vehicle or shelter is ever over its limit, counting those who start
  there. A family that starts in a shelter is there at every minute of every storm, and is never
  aboard or stranded. Nobody goes back home or leaves an ordinary shelter. Families change vehicles
  only in a waiting shelter, and go on from there only to an ordinary one.
- **Who rides** (rehearsal.stet). A family moves only on a trip that came to its home, or to a
  waiting shelter that it had reached when boarding began. It's aboard until that trip ends, and is
  then in the trip's shelter, or stuck if the trip was caught. That a trip takes every family that
  would fit is only tested. So are the order of boarding, and the lists of who's aboard and who
  misses a trip.
- **The stranded** (rehearsal.stet, outlook.stet) are exactly the families that aren't in an
  ordinary shelter at the end. Each is listed under its own neighborhood, and the count is of their
  people. The reasons that are given are only tested.
- **A last departure works** (latest.stet, leg.stet, departure.stet). Its vehicle can come from its
  base, set out at that minute and reach an ordinary shelter, by the ways and with any wait that are
  given. If no way in is given, any of a calm day's quickest will do. Any change is between a boat
  and the truck at a waiting shelter, and the first arrives by the time that the second starts to
  board. There's room throughout for the largest family that can travel, though maybe not for a
  whole load.
- **None is later** (course.stet, departure.stet), with a change or without, by vehicles and
  shelters that hold that family. If no time is given, none works at all, and "Cut off", "No room"
  or "No route" is the true reason, with the right size of family. Among equally late departures,
  room for everyone who can travel comes first, and then not changing.
- **Whom a departure is for** (departure.stet). A neighborhood's is for the families that start at
  home. A waiting shelter's is for those that the plan brings there as drawn, and has no change.
  Room that's taken by a family that starts in a shelter is never counted as free.
- **Keyframes** (storm.stet) are always in order, with at most one in any minute.

The proofs about last departures take the vehicles to be free and any waiting shelter to be empty,
and judge the other shelters' room by the storm as drawn. So they don't show that a departure fits
in with the rest of the plan. Also only tested are that a family arrives when a departure is played
as a plan of its own, that the minutes to leave a base or to go on after a change are the last ones,
and which route is named as closing.

The proofs also rely on a sound drill. No two places share an id, no trip ends where it picks up, no
pick-up at a waiting shelter goes to another, and families start only at home or in ordinary
shelters that hold them. That's checked whenever a drill is read. That edits keep it so, by refusing
a change or by sending families home, is only tested. So is that the page never panics or hangs.

## What's only tested

Besides what's named above, that's the suggested plans, editing, undo, saving, which trips the
briefing lists as detours or as failing, which times are marked, and all that the page draws or puts
into words.

- **Against a plain model.** In 1,100 random villages with many ways between places (samples.tests),
  650 of them with waiting shelters and 300 in which families may start in shelters, each trip's
  end, each family's whereabouts at every minute, and each last departure are compared with trying
  every way and every minute. Each departure is also rehearsed, on time and a minute late, and its
  words are checked for its way and for whom it leaves out.
- **The briefing.** In the same villages and under each storm, a driver who goes by the sheet's
  words makes every trip that succeeds and every last departure, and meets no closed route. In 54 of
  them, each neighborhood's tag and flag on the page is compared with the list's warnings. In 30,
  the sheet is checked to show as failing just the trips that fail, under each storm.
- **Suggested plans** are checked in those villages to leave nobody waiting. The planner also checks
  that of each plan before it offers one.
- **Starting in a shelter.** In those 300, the other families' trips, last departures and suggested
  plans are compared with those of the same village without the families that start in shelters, or
  the places that they take up. A random run of edits on the page never overfills a shelter.
- **Bases.** After each of a random run of edits and reloads, every vehicle starts where the page
  last said.
- **A damaged drill** is asked for after random runs of damage, edits, reloads and a full store.
- **The wind** is checked against a plain formula at points along a route. In 400 storms that change
  within minutes, each minute's wind and each closing are checked to be within the 1 km/h, and never
  on the unsafe side. A worse storm is checked never to give more time.
- **Page tests** read back the figures, lists and positions for small villages that were worked out
  by hand, both as the storm is drawn and under a worse one. They also try interrupted drags, bad
  entries, damaged files, a full store, two tabs, sketching by keyboard and a phone's screen, with
  scrolls that start on each slider. They press Delete at every stop of Tab in the side panel.

## The code

In site/src, rules/ has the model, with no vars or views, and rules/proofs has the longest proof.
state/ has the open drill and what's being done to it. map/, timeline/, inspector/ and report/ are
the views, and drawing/ makes the coast and the clouds. saved/, at the top, records the layout of a
saved drill.

It uses Stet's look, icons, zoomable, sortable and its dragging, data_table, undo, uploads, dialog,
menus, toasts, tooltips and shortcuts. It leaves out three parts that might have fitted:

- **panes**, since the timeline's height comes from its tracks, and on a phone the side panel has to
  go below it on a page that scrolls.
- **tabs**, since the four storms change the whole page and not one panel.
- **data_table in the side panel**, whose departures are a short list of buttons. The briefing's
  tables do use it.
