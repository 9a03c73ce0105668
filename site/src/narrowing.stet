// A row for each test, with a strip that shows which stretches it left.
import ../../share/line { Point }
import ../../src/losses { Judgment }
import ../../src/steps { Step }
import ./wording { better_choice, heard, letter, letters }

// Par's own tests come with no judgments.
pub view Narrowing(points: [Point], steps: [Step], judgments: List<Judgment> = []) {
  <ol>
    for i, step in steps {
      <li class.wasted={step.is_wasted}>
        <div class="words">
          <b>"{i + 1}. {points[step.point].name}"</b>
          <small class="muted">"{heard(step.has_tone)}, {step.minutes} min"</small>
        </div>
        <Strip step={step} point_count={points.size}/>
        <div class="words">
          <b>{lesson(step)}</b>
          <small class="muted">{note(points, step)}</small>
        </div>
        if judgments.get(i) is some(judgment) { <Loss points={points} judgment={judgment}/> }
      </li>
    }
  </ol>
}

view Loss(points: [Point], judgment: Judgment) {
  <div class="loss">
    if judgment.lost == 0 {
      <span class="badge success">"Best choice"</span>
    } else {
      <span class="badge warning">"Lost {judgment.lost} min"</span>
      <small>{better_choice(points, judgment.best)}</small>
    }
  </div>
}

// Screen readers get the same from the words beside it.
view Strip(step: Step, point_count: Int) {
  <div class="strip" aria-hidden="true">
    for stretch in 0..=point_count {
      is_left = step.after.first <= stretch <= step.after.last
      was_left = step.before.first <= stretch <= step.before.last
      <span class="cell" class.left={is_left} class.cut={was_left and not is_left}>
        {letter(stretch)}
        if stretch == step.point { <i class="probe" class.live={step.has_tone}></i> }
      </span>
    }
  </div>
}

fn lesson(step: Step) -> Text {
  if step.is_wasted { return "Nothing new" }
  if step.has_tone {
    return "Ruled out {letters(step.before.first, step.after.first - 1)}"
  }

  "Ruled out {letters(step.after.last + 1, step.before.last)}"
}

// For a wasted test, this names the earlier one that had settled it.
fn note(points: [Point], step: Step) -> Text {
  (first, last) = (step.after.first, step.after.last)
  if not step.is_wasted {
    return "{(last - first + 1).with_noun("stretch", "stretches")} left"
  }

  if step.has_tone { return "The tone already reached {points[first - 1].name}" }
  "It was already dead at {points[last].name}"
}

pub view Legend() {
  <small class="legend muted" aria-hidden="true">
    <span class="cell left"></span>"Still possible"
    <span class="cell cut"></span>"Ruled out by this test"
  </small>
}
