// The fields of an exercise's form, with a drawing that follows what's typed.
import editing { Draft }
import icons { Icon }
import extra/sortable { Sortable }
import ../../share/exercise { Ranking }
import ../../share/line { Kind, Point, Points, max_points }
import ../../share/placing { Place }
import ../../src/authoring { Design }
import ./diagram { Diagram, Skyline, StretchButton }
import ./form_placing { change_points, place_of_break, put_break, sketch }
import ./layout { Field }
import ./templates { Template }
import ./wording { between, letter }

// `theirs` is where the saved draft has the break, if there is one (share/placing.stet).
pub view DesignFields(edit design: Draft<Design>, theirs: Place? = none) {
  live points = sketch(@design)
  live broken = place_of_break(@design, theirs)?.stretch

  // The break stays on the same length of cable, though that may now have another letter.
  fn remove_point(index: Int) {
    stretch = @broken.map(it => if it > index { it - 1 } else { it })
    change_points(edit @design, theirs, stretch, rows => { _ = rows.remove(index) })
  }

  fn move_point(move: sortable.Move<Int>) {
    change_points(edit @design, theirs, @broken, rows => {
      moved = rows.remove(move.from.index)
      rows.insert(move.to.index, moved)
    })
  }

  fn add_point() {
    change_points(edit @design, theirs, @broken, rows => {
      edit point = rows.add()
      point.id.set(new_id())
      point.kind.set(:pole)
    })
  }

  // With a template's own ids, its points could be taken for the ones that were removed.
  fn start_from(template: Points) {
    change_points(edit @design, theirs, @broken, rows => {
      rows.set(template.map(it => Point { ..it, id: new_id() }))
    })
  }

  <div class="about">
    <Field
      label="Title"
      value={edit @design.title}
      placeholder="No dial tone at 12 Mill Lane"
      required
    />
    <Field
      label="Fault report (optional)"
      value={edit @design.report}
      placeholder="What the customer said"
    />
    <RankingField ranking={edit @design.ranking}/>
  </div>
  <hgroup>
    <h2>"Test points"</h2>
    <p>
      "List them from the exchange to the house, with the minutes that each takes to reach and test."
    </p>
  </hgroup>
  if @points.is_empty() {
    <Templates on.choose={start_from(value)}/>
  } else {
    <Sortable
      items={@points}
      id={point => point.id}
      name={point => point.name}
      label="Test points"
      by_handle_only
      on.move={move_point(value)}
    >
      view row(point) {
        if @points.find_where(it => it.id == point.id) is some(i) {
          <PointFields point={edit @design.points[i]} number={i + 1} on.remove={remove_point(i)}/>
        }
      }
    </Sortable>
  }
  <div class="row">
    <button type="button" disabled={@points.size >= max_points} on.click={add_point()}>
      <Icon name={icons.plus}/>"Add a point"
    </button>
    <small class="muted">"{@points.size} of {max_points} points"</small>
  </div>
  if not @points.is_empty() {
    <BreakField
      points={@points}
      broken={@broken}
      field={edit @design.broken}
      on.choose={put_break(edit @design, theirs, value)}
    />
  }
}

fn new_id() -> Int { Random.below(1 << 50) }

view RankingField(edit ranking: Draft<Ranking>) {
  <label>
    "Ranked by"
    <select value={edit @ranking}>
      for choice in Ranking.all key choice { <option value={choice.name}>{choice.label}</option> }
    </select>
  </label>
  <small class="muted hint">
    "Method ranks trainees by the minutes that their choices lose against the best ones, so luck plays no part."
  </small>
}

view Templates(on.choose: Points) {
  <div class="columns">
    for template in Template.all key template {
      <button
        type="button"
        class="plain template"
        aria-label="Start from {template.label}"
        on.click={on.choose(template.points())}
      >
        <Skyline points={template.points()}/>
        <span>"Start from " <b>{template.label}</b></span>
      </button>
    }
  </div>
}

view PointFields(edit point: Draft<Point>, number: Int, on.remove) {
  <div class="point">
    <div class="name">
      <input
        aria-label="Name of point {number}"
        placeholder="Name"
        value={edit @point.name}
        required
      />
    </div>
    <select aria-label="Kind of point {number}" value={edit @point.kind}>
      for kind in Kind.all key kind { <option value={kind.name}>{kind.label}</option> }
    </select>
    <div>
      <div class="input">
        <input
          aria-label="Minutes at point {number}"
          inputmode="numeric"
          value={edit @point.minutes}
          required
        />
        <span>"min"</span>
      </div>
    </div>
    <button
      type="button"
      class="ghost icon"
      aria-label="Remove point {number}"
      on.click={on.remove()}
    >
      <Icon name={icons.trash_2}/>
    </button>
  </div>
}

view BreakField(points: [Point], broken: Size?, edit field: Draft<Size>, on.choose: Size) {
  <div class="row">
    <hgroup>
      <h2>"The break"</h2>
      <p role="status" aria-label="The break's place" tabindex="-1" form-part={edit @field}>
        if broken is some(stretch) {
          "It's hidden in stretch {letter(stretch)}, {between(points, stretch)}."
        } else {
          "Choose a stretch's letter to hide the break there."
        }
      </p>
    </hgroup>
    <button type="button" class="end" on.click={on.choose(Random.below(points.size + 1))}>
      <Icon name={icons.dices}/>"Pick at random"
    </button>
  </div>
  <div class="drawing">
    <Diagram points={points} broken={broken}>
      view tag(stretch) {
        <StretchButton
          points={points}
          stretch={stretch}
          is_chosen={broken == stretch}
          on.click={on.choose(stretch)}
        />
      }
      view detail(_, _) {}
    </Diagram>
  </div>
}
