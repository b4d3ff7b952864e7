# Typhoon Drill Timeline

This page helps a village committee rehearse moving its families to shelter with one truck and two
boats. You sketch the village, draw an imaginary storm and plan each vehicle's trips. The page shows
the routes closing, and tries your plan against earlier and wider storms. It then lists who is
stranded, and the last moment at which each neighborhood can set out. Its wind is very simple, so
it's a rehearsal and not a forecast.

## Starting it

The page is written in Stet, whose pages are experimental, and it has been tried only in Chromium.
With Stet and Node 22.15 or later installed, run this command and open http://127.0.0.1:8080.

    stet run --watch

The page needs no server of its own, so `stet release` can write it to site/dist for any web host.

## A drill from start to finish

A first visit opens the San Isidro drill. To get it back later, choose *Load the example* from the
menu under the drill's name, and drag the playhead to 14:15.

1. **Look at the plan.** At 14:15, 25 people are at home, 25 are aboard and 64 are in shelter. The
   side panel says "Everyone sheltered" for the storm as drawn. The three worse storms strand 19, 19
   and 34 people.
2. **Watch the routes close.** Drag the playhead back to 13:27, when both of Isla Puti's crossings
   close. The side panel says that the island's last load has to leave by 13:06, on Boat 1 to the
   Chapel via Isla Gamay.
3. **Find what goes wrong.** Choose "20% wider", and click the second trip on Boat 1's track, which
   starts at 12:10. Its panel says "Stuck with 9 people aboard. The Isla Puti–Chapel crossing closes
   at 13:09."
4. **Mend it.** Type 11:30 in "Starts at", and press Enter. The panel now says "Brings 9 people to
   shelter at 12:44." The worse storms strand 10, nobody and 34.
5. **Let the page try.** Press *Suggest a plan*. It plans 11 trips, and all four storms read
   "Everyone sheltered".
6. **Print the briefing.** Press *Briefing*, which sets the four storms side by side. Isla Puti's
   last departures are 13:06, 12:21, 12:48 and 12:03. No trip fails, but under "Earlier and wider",
   Boat 1's 11:14 trip has to go by Isla Gamay, and arrives at 12:45. Press *Print*.

## Your own village

Choose *Start a blank map* from the same menu.

- **Sketch the village** with the tools beside the map, and click anything to edit it. With a
  keyboard, a button above the map adds the place or bend, and the arrow keys move it. The coast is
  only scenery.
- **Draw the storm** by dragging its eye or its edge, which sets a keyframe at the playhead.
- **Add a trip** by pressing + on a vehicle's track or double-clicking the track, and drag it in
  time. Press play to watch the drill.
- **To let families change vehicles,** tick "Only for waiting" in a shelter's panel. That makes it a
  *waiting shelter*, with an hourglass and a dashed edge. Any other is an *ordinary shelter*.
- **If a family goes to a shelter the evening before,** choose that under "Starts in", in its
  neighborhood's panel.

The browser keeps one drill, and the menu can save it to a file or open another.

## Limits

- A last departure is only for the last load, and may go through a waiting shelter that the plan
  fills. A waiting shelter's time is for those who come there as drawn.
- A suggested plan may miss a much better one, or strand more people in the worse storms. In a large
  village with waiting shelters, it can freeze the page for over a minute.
- Undo keeps 200 steps, and each press of an arrow key on a slider is one.
- Adding a keyframe can move a closing by a minute.
- Trips that aren't made can cover the block of one that's stuck.
- A file of over 1,000,000 bytes isn't opened.

## The rules

The brief, in SPEC.md, gives three rules.

1. A trip succeeds only if each stretch stays open for the whole time that the vehicle is on it.
2. Every resident is always at home, aboard a vehicle or in a shelter.
3. No vehicle or shelter takes more people than it holds.

The others settle what the brief leaves open.

### Time and wind

- **A drill runs from 10:00 to 18:00,** in whole minutes. Anyone who isn't in an ordinary shelter by
  then is stranded. The day and the boarding time are fixed.
- **The wind falls evenly** from the eye to the storm's edge. A minute's wind is its strongest
  moment's, with the position, radius and strength that the storm has at that moment. In whole km/h,
  the page may overstate it by 1 at most, and never understates it.
- **A route closes** in the first minute in which that wind reaches its limit on any part of it, so
  the real wind has at least come within 1 km/h of that. It stays closed, or a last departure could
  come after the storm has gone over the houses.

### Vehicles and trips

- **A vehicle starts at its base.** If that loses its last route, the vehicle is moved to a place
  that has one. If no place has, it stays where it is on the map, even after a reload, and still
  starts there if the next route that it can use touches that place. The page tells of any new or
  first base that an edit gives, but not of one that Undo, Redo or another drill brings.
- **A trip** waits for the one before it, goes to one neighborhood or waiting shelter, waits there
  if it's told to, boards for 10 minutes and goes to one shelter. Families board whole, if there's
  room for them aboard and in the shelter. At home they board in their listed order.
- **Drivers know which storm is coming,** and take the quickest way that will stay open in it. If
  there's none, the trip fails where the usual way closes. A vehicle that's caught on a route, or
  cut off after setting out for the shelter, stays there with its passengers. One that's turned back
  before that can make its next trip.
- **A trip's panel** gives its way in and its way out, each as far as the vehicle gets. Its block
  shows at least three letters of its pick-up's name, or none.

### Shelters

- **A family starts at home or in an ordinary shelter.** One that starts in a shelter is there from
  10:00 on, in every storm, and takes up its places there, for its own neighbors too. It needs no
  vehicle or route, and trips pass it over. The briefing lists it under "Already in shelter", and
  its shelter's panel counts it apart from those that the plan brings.
- **No more people start in a shelter than it holds.** The page refuses a choice of shelter, a
  larger family or a smaller shelter that would break this, and says why. It doesn't open a file
  that breaks it.
- **Families change vehicles only at a waiting shelter.** Any vehicle may bring them or pick them
  up, but a pick-up goes to an ordinary shelter. Nobody is safe before reaching an ordinary shelter,
  and nobody leaves one.
- **A pick-up at a waiting shelter** takes only families that had arrived when its boarding began,
  in order of arrival. Ties go to those that came by the truck, Boat 1 and Boat 2, and then by
  listed order. Its panel names those that arrive later, up to the very minute in which it leaves.
- **A family holds its place** in a waiting shelter from when it leaves home until it leaves again
  or is stuck, and holds none in an ordinary shelter until it sets out for one. Within a minute,
  pick-ups at waiting shelters come before those at homes.

### Last departures

- **Each neighborhood and waiting shelter has one.** A neighborhood's time, its warnings and its
  number of people in the briefing are for the families that start at home. A waiting shelter's are
  for those that the plan brings there as drawn, including any that it then takes on. If there are
  no such families, the time is for one person.
- **It ends in an ordinary shelter** that the plan doesn't fill with families from elsewhere. Only a
  neighborhood's may change vehicles, once, between a boat and the truck, at a waiting shelter
  that's taken to be empty. Among equally late departures, room in the ordinary shelter for everyone
  who can travel comes first, and then not changing.
- **Its vehicles are taken to be free,** and have to come from their bases in time. So two
  departures may need the same one, as the list, the briefing and a place's panel say. A busy
  vehicle does count toward who is stranded.
- **Its vehicles and shelters all hold the largest family that can travel,** which is one for which
  some way, with a change or without, has seats throughout. Smaller families get no time of their
  own, and if no family can travel, there's no time to give. "Cut off" and "No room" are about the
  largest family too, so they give its size, and say when smaller ones may still get out.
- **The lists say what a departure depends on.** They give each leg's vehicle, shelter and way, and
  with a change, the arrival at the waiting shelter and the last minute to leave it. If a vehicle
  has to come early and wait, they give the last minute at which it can leave its base. They name
  its way in from there just when a calm day's quickest way, or one that ties with it, wouldn't get
  through.
- **A time has a flag on the timeline and a tag on the map.** A neighborhood whose families all
  start in shelters is listed and has its flag, but no tag. A waiting shelter's tag shows only while
  someone waits, and a village that has such a shelter gets a third row of flags.
- **A time that leaves people out has a warning.** The lists say when the shelter can't take
  everyone, and name any family that can't travel. The time's tag and flag carry a mark just when
  the list warns under the storm that's shown. The mark gives the same words, and stays through the
  countdown and after it. "Cut off", "No room" and "No route" aren't times, and have no mark.

### The briefing

- **A driver who follows its ways for a storm** makes every trip that succeeds there, and every last
  departure, without meeting a closed route. So it gives both ways of each trip that succeeds as
  drawn. Under each worse storm, "Detours" lists every trip that succeeds by other routes, or that
  succeeds only there.
- **It lists every trip that fails** under each worse storm, even one that also fails as drawn, or
  says that none does. It gives the vehicle, the planned start, the pick-up and what happens, in the
  words of the trip's panel. A trip that arrives empty hasn't failed.
- **If a trip is called off and a later one succeeds,** it says for that storm how far the vehicle
  goes, by which way, and when its next trips start. Their ways begin where it stopped.
- **A way is given by every place that it passes,** here and elsewhere on the page. Where a road and
  a bridge join the same two places, it says which is taken. The words rely on places having
  different names, which isn't enforced.

### Planning

- **A new trip** is a pick-up if the plan leaves people waiting, under the storm that's shown, where
  that vehicle could fetch them and go on to an ordinary shelter. It goes to a neighborhood whose
  families all start in shelters only if the vehicle can serve no other. From a neighborhood, it
  goes to a waiting shelter only if no ordinary one in reach has room.
- **Moving a trip** changes no other's start, except to keep that one waiting behind it. A trip
  that's changed to pick up at a waiting shelter, and was going to one, goes to the nearest ordinary
  one.
- **A suggested plan** aims to strand fewer people, and never changes where a family starts. It uses
  waiting shelters only if that strands fewer, and as drawn, it takes on everyone whom it brings to
  one. It plans each load through to an ordinary shelter before the next, so it doesn't try
  gathering everyone at a waiting shelter first.

### Editing and saving

- **When a place is removed,** by a key, its button or Redo, the page says which, how many families,
  routes and trips went with it, and that Undo brings them back. It doesn't when Undo takes back a
  new place, or when the whole drill is replaced.
- **When a shelter is removed or ticked "Only for waiting",** the families that started there start
  at home again, and unticking doesn't send them back. Trips that the checkbox makes impossible are
  removed. It's all one step of Undo, and the page says how many families and trips there were.
- **Delete and Backspace** remove what's selected. After a click or a Tab into the side panel, they
  only edit text, until the map, its tools or the timeline is next pressed or gets the focus.
- **A swipe that scrolls the page** leaves the drill and the playhead as they were, and adds no step
  to Undo, whichever slider it starts on. A tap or a sideways drag sets the slider.
- **An entry in the side panel** is saved on Enter or when its field is left, so one that's still
  being typed may be lost on a reload.
- **If the saved drill can't be read,** the page shows the example and a warning, with a button that
  saves the damaged text to a file, exactly as it is. The menu has that button too, for as long as
  the browser keeps the text. Of two damaged drills, it gives the newer.

## What's proved

`stet prove` proves these claims for every village and plan, under each of the four storms. They're
in site/src/rules, and outlook.stet ties them together.

- **Routes close on time** (weather.stet, network.stet). A route is open only while its wind is
  under its limit, and doesn't close before the wind has reached that. No vehicle moves along a
  closed route, even on a trip that fails, though one that's caught stays out in the wind. The truck
  uses only roads and bridges, and the boats only crossings.
- **Trips follow the first rule** (travel.stet, journey.stet). Each is tried once, as soon as it's
  due and its vehicle is free. Unless the vehicle is stuck or has no base, the trip succeeds exactly
  when some way to the pick-up, and some way on to the shelter, stay open while the vehicle is on
  them. It takes the quickest such ways.
- **People follow the second and third** (roll.stet). Each family is always at home, aboard one
  vehicle or in one shelter, and none is gained or lost. No vehicle or shelter is ever over its
  limit, counting those who start there. A family that starts in a shelter is always there. Nobody
  goes back home or leaves an ordinary shelter. Families change vehicles only in a waiting shelter,
  and go on from there only to an ordinary one.
- **A family moves only on a trip that came for it** (rehearsal.stet), to its home or to a waiting
  shelter that it had reached when boarding began. It's aboard until that trip ends, and is then in
  the trip's shelter, or stuck if the trip was caught.
- **The stranded are exactly the families that aren't in an ordinary shelter** at the end
  (rehearsal.stet, outlook.stet). Each is listed under its own neighborhood, and the count is of
  their people.
- **A last departure is for the right families** (departure.stet). They're those that start at home
  in its neighborhood, or that the plan brings to its waiting shelter as drawn. Those that it finds
  too large are exactly those that can't travel. Room that's taken by a family that starts in a
  shelter is never counted as free.
- **A last departure works** (latest.stet, leg.stet, departure.stet). Its vehicle can come from its
  base, set out at that minute and reach an ordinary shelter, by the ways and with any wait that are
  given. If no way in is given, any of a calm day's quickest will do. Only a neighborhood's may
  have a change. That's between a boat and the truck at a waiting shelter, and the first arrives by
  the time that the second starts to board. There's room throughout for the largest family that can
  travel, though maybe not for a whole load.
- **None is later** (course.stet, departure.stet), with a change or without, by vehicles and
  shelters that hold that family. If no time is given, none works at all, and "Cut off", "No room"
  or "No route" is the true reason, with the right size of family. Ties are settled as the rules
  say.
- **Keyframes are always in order** (storm.stet), with at most one in any minute.

The proofs take three things as given.

- They take the page's wind and travel times to be right.
- They take the drill to be sound. No two places share an id, no trip ends where it picks up, no
  pick-up at a waiting shelter goes to another, and families start only at home or in ordinary
  shelters that hold them. That's checked whenever a drill is read.
- For a last departure, they take the vehicles to be free and any waiting shelter to be empty, and
  judge the other shelters' room by the storm as drawn. So they don't show that a departure fits in
  with the rest of the plan.

## What's only tested

Everything else is only tested, by `stet test`, which needs Chromium. Many of the tests use the same
1,100 random villages.

- **The wind** is compared with a plain formula, even in storms that change within minutes. Travel
  times, and making the storm earlier or wider, are only tested too.
- **Trips and families** are compared, minute by minute, with a slow, plain model. Only tests check
  where and when a trip fails, whether the vehicle is stuck or turned back, that it takes every
  family that fits, the order of boarding, who's listed as aboard or as missing it, and the reasons
  given for the stranded.
- **Last departures** are compared with trying every way and minute, and rehearsed on time and a
  minute late. Only tests check that a family then arrives, that the minutes to leave a base or to
  go on after a change are the last ones, which route is named as closing, and which times are
  marked.
- **All that the page draws or says** is only tested. A driver follows the briefing's words in each
  random village, and other tests read back small villages that were worked out by hand, and the
  drill above.
- **Suggested plans and new trips** are only tested, though before the planner offers a plan, it
  checks that nobody is left waiting as drawn.
- **Editing, undo and saving** are only tested, including that edits keep a drill sound, and that
  the page never panics or hangs. The tests try random runs of edits, interrupted drags, bad
  entries, damaged files, a full store, two tabs, the keyboard and a phone's screen.

## The code

The program is in site/src, with each subject's tests beside it.

- rules/ is the model, which has no vars or views. Its longest proof is in rules/proofs.
- state/ has the open drill and what's being done to it. Every edit goes through document.stet.
- wording/ puts the rules' results into sentences.
- map/, timeline/, inspector/ and report/ are the views, and drawing/ makes the coast and clouds.
- helpers.tests drives the page, and rules/example_drills.tests builds drills from the example.

The spec functions and the slow models are kept apart from the code that they check, however alike
they look. At the top of the project, saved/ records the layout of a saved drill.

The page uses Stet's look, icons, zoomable, sortable and its dragging, data_table, undo, uploads,
dialog, menus, toasts, tooltips and shortcuts. It leaves out three parts that might have fitted.

- It doesn't use panes, since the timeline's height comes from its tracks, and on a phone the side
  panel has to go below it on a page that scrolls.
- It doesn't use tabs, since the four storms change the whole page and not one panel.
- It doesn't use data_table in the side panel, whose departures are a short list of buttons.
