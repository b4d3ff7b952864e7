// A neighborhood's families, in the order in which they board.
import icons { Icon }
import extra/sortable { Sortable }
import ../rules/village { Family, FamilySize, Name, people_in }
import ../state/document
import ../wording/amounts { people }

fn change_families(home: Int, make_change: fn(edit List<Family>)) {
  document.change(open => open.change_families(home, make_change))
}

fn change_family(home: Int, id: Int, make_change: fn(edit Family)) {
  change_families(home, families => {
    if edit families.first_where(it => it.id == id) is some(family) { make_change(edit family) }
  })
}

pub view Families(home: Int, families: List<Family>) {
  <div class="families">
    <h3>"{families.size.with_noun("family", "families")}, {people(people_in(families))}"</h3>
    <small class="muted">"They board in this order, and each family stays together."</small>
    <Sortable
      items={families}
      id={family => family.id}
      name={family => Text(family.name)}
      label="Families"
      by_handle_only
      on.move={change_families(home, all => value.apply(edit all, family => family.id))}
    >
      view row(family) { <FamilyRow home={home} family={family}/> }
    </Sortable>
    <NewFamily home={home}/>
  </div>
}

view FamilyRow(home: Int, family: Family) {
  <div class="family">
    <input
      aria-label="Name of {family.name}"
      value={family.name}
      on.change={change_family(home, family.id, it => it.name = copy value)}
    />
    <input
      aria-label="People in {family.name}"
      inputmode="numeric"
      value={family.size}
      on.change={change_family(home, family.id, it => it.size = value)}
    />
    <button
      class="ghost icon small"
      aria-label="Remove the {family.name} family"
      on.click={change_families(home, all => all.retain(it => it.id != family.id))}
    >
      <Icon name={icons.x}/>
    </button>
    <label class="starts-in">
      "Starts in"
      <select
        aria-label="{family.name} starts in"
        value={family.starts_in}
        on.change={change_family(home, family.id, it => it.starts_in = value)}
      >
        <option value="">"Home"</option>
        for shelter in document.village.ordinary_shelters() {
          <option value={shelter.id}>{shelter.name}</option>
        }
      </select>
    </label>
  </div>
}

view NewFamily(home: Int) {
  var name = ""
  var size: FamilySize? = 4

  fn add() {
    (some(valid_name), some(valid_size)) = (Name.of(@name.trim()), @size) else return
    document.change(open => open.add_family(home, valid_name, valid_size))
    @name = ""
    Window.focus("new-family")
  }

  <form class="family new" on.submit={add()}>
    <input
      id="new-family"
      aria-label="New family's name"
      placeholder="Add a family"
      maxlength={village.most_name_length}
      value={edit @name}
    />
    <input aria-label="New family's size" inputmode="numeric" required value={edit @size}/>
    <button class="icon small" aria-label="Add the family" disabled={@name.is_blank()}>
      <Icon name={icons.plus}/>
    </button>
  </form>
}
