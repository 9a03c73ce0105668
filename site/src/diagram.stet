// The drawing of a line, which runs across a wide screen and down a phone.
import browser
import icons { Icon }
import ../../share/line { Point }
import ./pictures { Landmark, Picture }
import ./wording { between, letter, heard }

// `tag` draws what sits on a stretch, and `detail` what goes under a point's name. `tones` has the
// result at each point that has been tested.
pub view Diagram(
  points: [Point],
  tones: Map<Int, Bool> = Map(),
  broken: Int? = none,
  tag: view(Int) = view(stretch) { <span class="tag">{letter(stretch)}</span> },
  detail: view(Int, Point) = view(_, point) { <small class="muted">"{point.minutes} min"</small> },
) {
  var frame: HTMLElement? = none
  var is_scrolled_by_reader = false

  // The break can move after the drawing opens, as when the editor brings back unsaved work.
  task show_break {
    run while not @is_scrolled_by_reader
    restart on broken

    await next_draw()
    box = @frame else return
    scroll_to_break(box)
    placed_at = box.scroll_left
    box.on_scroll(_ => if box.scroll_left != placed_at { @is_scrolled_by_reader = true })
  }

  <div class="diagram" role="group" aria-label="The line" tabindex="0" on.mount={@frame = element}>
    <ol>
      <Stop landmark={:exchange} name="Exchange" has_tone={true}>
        <Stretch is_broken={broken == 0}>tag(0)</Stretch>
      </Stop>
      for i, point in points {
        <Stop landmark={:point(point.kind)} name={point.name} has_tone={tones.get(i)}>
          <div class="detail">detail(i, point)</div>
          <Stretch is_broken={broken == i + 1}>tag(i + 1)</Stretch>
        </Stop>
      }
      <Stop landmark={:house} name="House" has_tone={false}/>
    </ol>
  </div>
}

// Centers the break, unless it's in sight. `Window.scroll_into_view` would move the page too.
fn scroll_to_break(frame: HTMLElement) {
  stretch = frame.query_selector(".broken") else return
  (outer, inner) = (frame.get_bounding_client_rect(), stretch.get_bounding_client_rect())
  if outer.left <= inner.left and inner.right <= outer.right { return }
  frame.scroll_left += inner.left - outer.left - (outer.width - inner.width) / 2.0
}

view Stop(landmark: Landmark, name: Str, has_tone: Bool?, children: view()) {
  <li class="stop" class.live={has_tone == true} class.dead={has_tone == false}>
    <div class="scenery"><Picture landmark={landmark}/></div>
    <span class="terminal">
      if has_tone is some(is_live) {
        <Icon name={if is_live { icons.audio_lines } else { icons.x }}/>
      }
    </span>
    <div class="caption">
      <b>{name}</b>
      if has_tone is some(is_live) {
        <small class="reading">{heard(is_live)}</small>
      }
    </div>
    children()
  </li>
}

view Stretch(is_broken: Bool, children: view()) {
  <div class="stretch" class.broken={is_broken}>
    if is_broken {
      <span class="spark" role="img" aria-label="The break"><Icon name={icons.zap}/></span>
    }
    children()
  </div>
}

// A tag for a stretch that can be chosen.
pub view StretchButton(points: [Point], stretch: Int, is_chosen: Bool, ...button) {
  <button
    type="button"
    class="plain tag"
    aria-label="Stretch {letter(stretch)}"
    aria-pressed={is_chosen}
    data-tip={between(points, stretch)}
    ...
  >
    {letter(stretch)}
  </button>
}

// A small picture of a line, for a list.
pub view Skyline(points: [Point]) {
  <div class="skyline">
    <span><Picture landmark={:exchange}/></span>
    for point in points { <span><Picture landmark={:point(point.kind)}/></span> }
    <span><Picture landmark={:house}/></span>
  </div>
}
