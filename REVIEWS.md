# Reviews

## 2027-01-09, after "Let a family start the drill in a shelter"

One bug was found. It isn't in the new feature.

**Tried,** on the served page in Chromium:

- About 200 random villages, with waiting shelters and families that start in shelters, before and
  after *Suggest a plan*. Under all four storms, the briefing's stranded and last departures matched
  a model that was written for this review. The model took its closing times from the page.
- "Starts in" by keyboard and at a phone's width, with refusals, reordering, Undo and Redo, a second
  tab, and a shelter that's removed or ticked. Trips' blocks at widths from 320 to 2,000 pixels.
- Odd names and numbers, typing during play, and saving, replacing and getting back a drill. A file
  that's cut short, and saved drills with keyframes out of order or a family that starts nowhere.
- Printing the briefing with up to 230 families already in shelter, which printed them all.
  *Suggest a plan* took under a second for 600 families on the example's map.

### Bug: redrawing a vehicle's only route moves its base, and the page doesn't say so

**Input.**

1. Start a blank map. Add a neighborhood 3/4 of the way across and halfway down, with a family of 4.
   Then add a shelter 35% of the way across, level with it.
2. Draw a crossing from the shelter to the neighborhood. It closes at 12:35.
3. Set Boat 1's "Starts from" to the shelter, and add a trip for it at 11:20. All four storms strand
   4, and as drawn the trip is "Stuck with 4 people aboard".
4. Remove the crossing, and draw the same one again, from the shelter to the neighborhood.

**The right answer.** Either Boat 1 still starts from the shelter and 4 are stranded, or the page
says that it now starts elsewhere. README.md says that if a base loses its last route, "the vehicle
is moved to a place that has one, and the page says so".

**What it did.** Boat 1 now starts from the neighborhood, with no message at the removal or at the
redrawing. The same map and plan read "Everyone sheltered", as drawn and 20% wider, and the briefing
has the boat arrive at 12:10. The truck is moved in the same way if its only road is redrawn.

### For the owner to decide

Each of these was seen, and could hurt a user. None breaks a rule in README.md. Each starts from the
example.

1. **A last departure may go through a waiting shelter that's full, with no warning.** Make the
   Chapel only for waiting, holding 10. Keep one trip, Boat 1 from Isla Puti at 10:00, which fills
   it for the day. Isla Gamay still reads 14:45 by way of the Chapel, with no mark. A boat that's
   sent there at 13:20 "Arrives empty". README.md takes the waiting shelter to be empty, but the
   list doesn't say so.
2. **A waiting shelter's time may be no use to those who wait there in a worse storm.** Make the
   Chapel only for waiting, holding 10, and give the truck 6 seats. Leave one family of 6 on Isla
   Puti and one of 7 on Isla Gamay. The only trips are Boat 1 from Isla Puti at 12:10 and Boat 2
   from Isla Gamay at 12:30, both to the Chapel. Under "45 min earlier", only the family of 7 waits
   there. The tag reads "Leave by 15:07", with no mark, though the truck can't take them.
3. **A suggested plan may strand more in the worse storms, and its message doesn't say so.** Tick
   "Only for waiting" at the Chapel, and press *Suggest a plan*. The four storms go from 60, 60, 60
   and 75 stranded to 44, 67, 63 and 67.
4. **Delete in a family's row removes the whole neighborhood.** Click Alon's drag handle, or its ×,
   and press Delete. Isla Puti goes with its families and its trips, and there's no message. Undo is
   the only way back.
5. **Two shelters may have the same name.** Rename the Chapel "Hill School", and "Starts in" offers
   two choices that can't be told apart.
