// The whole screen. The session is only ever read, so nothing the user does can change a timeline.
pub module

import extra/term_ui as ui
import rules/session { Session }
import ./overview { Overview }
import ./picker { Picker }
import ./viewer { Viewer }

// `picked` is the position of the instrument that's being reviewed. `overview` is the session page,
// if that's open. It stays open beneath an instrument that was picked there.
pub type App {
  picker: Picker,
  overview: Overview? = none,
  picked: Size? = none,
  viewer: Viewer = Viewer.new(),
}

pub fn App.new(session: Session) -> App { App { picker: Picker.new(session) } }

// This runs again after every key, so it changes the state only inside a handler.
pub fn App.show(edit self, session: Session) {
  if @picked is some(position) {
    @viewer.show(session.reviews[position], session.tolerance)
    if ui.is_pressed(:escape, help: if @overview is none { "list" } else { "session" }) {
      @picked = none
    }

    if ui.is_pressed(:char('/')) { self = App.new(session) }
    quit_on_q()
  } else if edit @overview is some(page) {
    if page.show(session) is some(place) {
      (@picked, @viewer) = (place.review, Viewer.comparing(place.row))
    }

    if ui.is_pressed(:escape, help: "list") or ui.is_pressed(:tab) { @overview = none }
    quit_on_q()
  } else {
    if @picker.show(session) is some(position) { (@picked, @viewer) = (position, Viewer.new()) }
    if ui.is_pressed(:tab, help: "session") { @overview = Overview.new(session) }
    if ui.is_pressed(:char('q'), mods: :ctrl, help: "quit") { ui.quit() }
  }

  ui.key_help()
}

fn quit_on_q() {
  if ui.is_pressed(:char('q'), help: "quit") or ui.is_pressed(:char('q'), mods: :ctrl) { ui.quit() }
}
