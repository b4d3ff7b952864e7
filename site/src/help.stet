import widgets/dialog { Dialog }
import widgets/shortcuts
import ./rules/journey { boarding_minutes }
import ./state/commands

pub view Help(on.close) {
  <Dialog class="help" aria-label="How it works" on.close={on.close()}>
    <header>
      <h2>"How it works"</h2>
      <button on.click={on.close()}>"Close"</button>
    </header>
    <div class="columns">
      <Steps/>
      <Rules/>
    </div>
    <h3>"Keys"</h3>
    <shortcuts.Sheet commands={commands.all}/>
    <p class="muted">
      "The arrow keys move the place, trip or keyframe that has the focus. Once you're in the side panel, Delete removes nothing until you go back to the map or the timeline."
    </p>
  </Dialog>
}

view Steps() {
  <div>
    <h3>"Running a drill"</h3>
    <ol>
      <li>
        <b>"Sketch the village."</b>
        " Add neighborhoods and shelters, and join them. The truck uses roads and bridges, and the boats use crossings."
      </li>
      <li>
        <b>"Say who's already in shelter."</b>
        " If a family goes to a shelter the evening before, click its neighborhood and choose that shelter under “Starts in”. It's there from 10:00, and needs no trip."
      </li>
      <li>
        <b>"Draw the storm."</b>
        " Move the playhead, and drag the storm's eye or edge. That sets a keyframe."
      </li>
      <li>
        <b>"Plan the trips."</b>
        " Press + on a vehicle's track, or double-click it. Drag a trip to change its time. Its shaded part is the way to the shelter."
      </li>
      <li>
        <b>"Change vehicles, if you need to."</b>
        " Where boats can't reach a shelter, add one at the shore and tick “Only for waiting”. Bring families there by boat, and add a truck trip that picks up there. It works the other way round too."
      </li>
      <li>
        <b>"Try worse storms."</b>
        " Choose one to see who would be stranded, and move trips until nobody is."
      </li>
    </ol>
  </div>
}

view Rules() {
  <div>
    <h3>"The rules"</h3>
    <ul>
      <li>"The wind is strongest at the eye, and fades evenly to the storm's edge."</li>
      <li>"A route closes when the wind on any part of it reaches its limit, and stays closed."</li>
      <li>
        "Drivers take the quickest way that will stay open. If there's none, the trip fails where the usual way closes."
      </li>
      <li>
        "Boarding takes {boarding_minutes} minutes. A family boards together, and only if there's room for it aboard and in the shelter."
      </li>
      <li>
        "A pick-up at a waiting shelter goes to an ordinary one. It takes only families that had arrived when its boarding began, in order of arrival, and waits for nobody unless you give it a wait."
      </li>
      <li>
        "A family can start in an ordinary shelter that has room for it, and takes up its places there. If that's removed or made only for waiting, the family starts at home again."
      </li>
      <li>
        "A last departure is for those who start at home. It may change once, between a boat and the truck."
      </li>
      <li>
        "Anyone who isn't in an ordinary shelter by dark is stranded, even in a waiting shelter."
      </li>
    </ul>
  </div>
}
