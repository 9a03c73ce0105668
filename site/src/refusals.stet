// Brings the reason for a refused form into sight. Stet scrolls to a refused field, but not to the
// message under it, nor to all of a view of notices.
import browser
import notices { Notice, Notices }

// Goes once in the layout.
pub view ShowRefusals() {
  var seen = List<Text>()
  live refusals = notices.all.filter(it => it.form is not none and not it.is_status)

  task follow_refusals {
    restart on @refusals

    if @refusals.any(it => not @seen.has(it.id)) { show_reason() }
    @seen = @refusals.map(it => copy it.id)
  }

  // A field that's refused again keeps the notice that it had.
  task follow_presses { document.on_submit(_ => show_reason(), capture: true) }
}

// For a form that draws some reasons itself. These come into sight ahead of its fields' messages,
// which may only be marking what has changed.
pub view OwnReasons(show: view(Notice)) { <Notices class="own-reasons stack" show={show}/> }

action show_reason() {
  restart if running

  _ = await Window.next_frame()  // By then the last press's messages have gone.

  reason = document.query_selector(".own-reasons")
    else document.query_selector(".field-error, .form-error")
    else return
  reason.scroll_into_view(block: :nearest)
}
