# Reviews

## 2027-01-09, after "Let a family start the drill in a shelter"

One bug was found. It isn't in the new feature.

**Tried,** on the served page in Chromium:

- About 200 random villages, with waiting shelters and families that start in shelters, before and
  after *Suggest a plan*. Under all four storms, the briefing's stranded and last departures matched
  a model that was written for this review. The model took its closing times from the page.
- "Starts in" by keyboard and at a phone's width, with refusals, reordering, Undo and Redo, a second
  tab, and a shelter that's removed or ticked. Trips' blocks at widths from 320 to 2,000 pixels.
- Odd names and numbers, typing during play, and saving, replacing and getting back a drill. A file
  that's cut short, and saved drills with keyframes out of order or a family that starts nowhere.
- Printing the briefing with up to 230 families already in shelter, which printed them all.
  *Suggest a plan* took under a second for 600 families on the example's map.

### Bug: redrawing a vehicle's only route moves its base, and the page doesn't say so

**Input.**

1. Start a blank map. Add a neighborhood 3/4 of the way across and halfway down, with a family of 4.
   Then add a shelter 35% of the way across, level with it.
2. Draw a crossing from the shelter to the neighborhood. It closes at 12:35.
3. Set Boat 1's "Starts from" to the shelter, and add a trip for it at 11:20. All four storms strand
   4, and as drawn the trip is "Stuck with 4 people aboard".
4. Remove the crossing, and draw the same one again, from the shelter to the neighborhood.

**The right answer.** Either Boat 1 still starts from the shelter and 4 are stranded, or the page
says that it now starts elsewhere. README.md says that if a base loses its last route, "the vehicle
is moved to a place that has one, and the page says so".

**What it did.** Boat 1 now starts from the neighborhood, with no message at the removal or at the
redrawing. The same map and plan read "Everyone sheltered", as drawn and 20% wider, and the briefing
has the boat arrive at 12:10. The truck is moved in the same way if its only road is redrawn.

### For the owner to decide

Each of these was seen, and could hurt a user. None breaks a rule in README.md. Each starts from the
example.

1. **A last departure may go through a waiting shelter that's full, with no warning.** Make the
   Chapel only for waiting, holding 10. Keep one trip, Boat 1 from Isla Puti at 10:00, which fills
   it for the day. Isla Gamay still reads 14:45 by way of the Chapel, with no mark. A boat that's
   sent there at 13:20 "Arrives empty". README.md takes the waiting shelter to be empty, but the
   list doesn't say so.
2. **A waiting shelter's time may be no use to those who wait there in a worse storm.** Make the
   Chapel only for waiting, holding 10, and give the truck 6 seats. Leave one family of 6 on Isla
   Puti and one of 7 on Isla Gamay. The only trips are Boat 1 from Isla Puti at 12:10 and Boat 2
   from Isla Gamay at 12:30, both to the Chapel. Under "45 min earlier", only the family of 7 waits
   there. The tag reads "Leave by 15:07", with no mark, though the truck can't take them.
3. **A suggested plan may strand more in the worse storms, and its message doesn't say so.** Tick
   "Only for waiting" at the Chapel, and press *Suggest a plan*. The four storms go from 60, 60, 60
   and 75 stranded to 44, 67, 63 and 67.
4. **Delete in a family's row removes the whole neighborhood.** Click Alon's drag handle, or its ×,
   and press Delete. Isla Puti goes with its families and its trips, and there's no message. Undo is
   the only way back.
5. **Two shelters may have the same name.** Rename the Chapel "Hill School", and "Starts in" offers
   two choices that can't be told apart.

## 2027-01-09, a second review, of what the first left out

Two bugs were found. Both are small, and neither makes a plan look safer than it is.

**Tried,** on the released site in Chromium:

- 70 random villages under four storms, against a model that was written for this review and has its
  own wind. Of about 3,400 closing times, none was late, and 86 were more than a minute early (the
  first bug). Given the page's closing times, all 2,800 trips ended as the model's did. The roll
  call and the map's counts added up.
- 2,100 random clicks, drags, keys and undos, with a second tab replacing the drill, even during a
  drag. Nothing panicked, and a reload gave the same counts of stranded.
- Touch on an emulated phone, keys behind the briefing and the menu, places at the map's edges, a
  wait that runs past dark, opening a file twice or with a byte order mark, and blocked storage.
- Printing on A4, in dark mode, with long names, and with 130 trips and 119 routes.

### Bug: a route can close in a wind that's far under its limit

**Input.** In the example, move the playhead to 10:01 and click "Storm". Set "Radius" to 20.0 km and
"Wind at the eye" to 40 km/h.

**The right answer.** Isla Puti's two crossings close at 13:27, its last departure is 13:06, and as
drawn everyone is sheltered. README.md says that a route closes "in the first minute in which the
wind on any part of it reaches its limit". The limit is 50 km/h. At 10:00 the storm doesn't reach
the crossings, and at 10:01 even its eye has only 40. In between, the wind on the crossing to the
Chapel peaks at 27. The page gives the right answer if the same change is made at 10:02.

**What it did.** Both crossings close at 10:00, Isla Puti reads "Cut off", and 27 are stranded as
drawn. The panel for the crossing to the Chapel says "Its strongest wind at 10:00 is 50 km/h".

The large errors came with keyframes that are minutes apart. With two that were 3 minutes apart, a
road whose wind never passed 27 km/h was closed at its limit of 90. In slower storms, the wind that
closed a route wrongly was within a few km/h of its limit.

### Bug: trips that aren't made can cover the trip that's stuck

**Input.** In the example, set the truck's Bukid trip to start at 17:00, so that it's "Stuck with 15
people aboard". Move the playhead to 17:30, and press + on the truck's track three times.

**The right answer.** The Bukid trip can still be seen, clicked and dragged. It's the one that has
to be moved, and the three after it fail only because of it.

**What it did.** The three new blocks cover all of it, and the first is drawn before 17:00. A click
where the Bukid trip was opens a 17:30 trip, "Not made. The vehicle is stuck on an earlier trip". No
block in sight is stuck, or has anyone aboard.

### For the owner to decide

Each of these was seen. All but the third start from the example.

1. **The briefing doesn't say which trips fail in a worse storm.** Under "20% wider", Boat 1's 12:10
   trip is stuck at sea with 9 aboard. The sheet lists that trip with its times as drawn, and says
   "No detours" for that storm. "Stranded" names the boat and the families, but nothing tells the
   driver which trip not to make.
2. **On a phone, scrolling can change the storm.** Tap "Storm" at 14:15, and scroll the page with a
   finger that lands near the right end of the "Radius" slider. The page scrolls, and a keyframe is
   saved with more than twice the radius. As drawn, 10 are then stranded. Undo is the way back.
3. ***Suggest a plan* can freeze the page for over a minute.** It took 14 to 80 seconds in four
   villages of 600 families, with 12 neighborhoods, 5 shelters, 4 waiting shelters, 40 bends and
   routes of 1 to 4 minutes. With 300 families it took 4 to 19. It can't be stopped.
4. **Arrow keys can use up Undo.** It keeps 200 steps, and each press on a slider is one. Remove
   Isla Puti, and then widen the storm by 5 km with the arrow key. Undo can't bring the island back.
5. **Backspace on "Only for waiting" removes the shelter.** Tick it at the Chapel, and press
   Backspace. The Chapel goes, with 4 routes and 6 trips, and the messages are only about the
   vehicles' bases. It's like the first review's fourth point.
6. **Adding a keyframe can move a closing time,** though the storm isn't touched. Add one at 16:00,
   and the Market–Chapel road closes at 16:05 in place of 16:04.
