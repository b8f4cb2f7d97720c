// The controls beside the plan, which add a box or change the piece that's chosen.
import icons { Icon }
import ../../editing
import ../../making/layout { Place, names }
import ../../rules/floor { height, width }
import ../../rules/reach { Arrow, Field, Node, is_handle }
import ../../words
import ../../workshop

pub view Panel() {
  <section class="panel" id="panel" tabindex="-1" aria-labelledby="panel-heading">
    if editing.chosen is some(place) { <Chosen place={place}/> } else { <NewBox/> }
  </section>
}

view NewBox() {
  <h3 id="panel-heading">"New box"</h3>
  <SpotForm
    x={width / 2}
    y={height / 2}
    verb="Add box"
    on.place={editing.apply(:add(Place { node: editing.next_name, x: value.0, y: value.1 }))}
  >
    <NameField name={editing.next_name} on.choose={editing.choose_name(value)}/>
  </SpotForm>
}

view Chosen(place: Place) {
  node = place.node

  <header>
    <h3 id="panel-heading">"Change {node}"</h3>
    <button class="ghost small" on.click={editing.choose(none)}>"Done"</button>
  </header>
  <Arrows owner={node}/>
  <SpotForm
    x={place.x}
    y={place.y}
    verb="Move"
    on.place={editing.apply(:move(Place { node, x: value.0, y: value.1 }))}
  ></SpotForm>
  if not is_handle(node) { <Naming box={node}/> }
}

view Arrows(owner: Node) {
  fields: List<Field> = if is_handle(owner) { [:next] } else { Field.all }

  <div class="fields" role="group" aria-label="Arrows">
    for field in fields {
      <FieldButton unaimed={Arrow { owner, field, target: owner }}/>
    }
  </div>
}

// Removes a field's arrow, or begins one if it has none.
view FieldButton(unaimed: Arrow) {
  if workshop.start.arrows.first_where(arrow => arrow.shares_tail(unaimed)) is some(arrow) {
    <button class="erase" on.click={editing.apply(:erase(arrow))}>
      <Icon name={icons.x}/>"Remove {words.field_name(arrow)}"
    </button>
  } else {
    <button
      aria-pressed={editing.pending == unaimed}
      on.click={
        editing.choose_field(unaimed.field)
        Window.focus_match(".chosen", 0)
      }
    >
      "Draw {words.field_name(unaimed)}"
    </button>
  }
}

view Naming(box: Node) {
  var name = box

  task follow_box {
    restart on box

    @name = box
  }

  <form on.submit={editing.apply(:rename(box, @name))}>
    <NameField name={@name} on.choose={@name = value}/>
    <button>"Rename"</button>
    <button type="button" class="erase" on.click={editing.apply(:remove(box))}>"Remove box"</button>
  </form>
}

view NameField(name: Node, on.choose: Node) {
  <label>
    "Name"
    <select value="{name}" on.change={for letter in value.chars { on.choose(letter) }}>
      for choice in names { <option value="{choice}">"{choice}"</option> }
    </select>
  </label>
}

view SpotForm(x: Int, y: Int, verb: Str, children: view(), on.place: (Int, Int)) {
  var across: Int? = x
  var down: Int? = y

  task follow_spot {
    restart on x, y

    @across = x
    @down = y
  }

  <form on.submit={if (@across, @down) is (some(left), some(top)) { on.place((left, top)) }}>
    children()
    <label>"Across" <input type="number" required value={edit @across}/></label>
    <label>"Down" <input type="number" required value={edit @down}/></label>
    <button>{verb}</button>
  </form>
}
