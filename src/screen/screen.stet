// The whole screen. The session is only ever read, so nothing the user does can change a timeline.
pub module

import extra/term_ui as ui
import rules/session { Session }
import ./picker { Picker }
import ./viewer { Viewer }

// `picked` is the position of the instrument that's being reviewed.
pub type App { picker: Picker, picked: Size? = none, viewer: Viewer = Viewer.new() }

pub fn App.new(session: Session) -> App { App { picker: Picker.new(session) } }

// This runs again after every key, so it changes the state only inside a handler.
pub fn App.show(edit self, session: Session) {
  if @picked is some(position) {
    @viewer.show(session.reviews[position], session.tolerance)
    if ui.is_pressed(:escape, help: "list") { @picked = none }
    if ui.is_pressed(:char('/')) { (@picked, @picker) = (none, Picker.new(session)) }
    if ui.is_pressed(:char('q'), help: "quit") or ui.is_pressed(:char('q'), mods: :ctrl) {
      ui.quit()
    }
  } else {
    if @picker.show(session) is some(position) { (@picked, @viewer) = (position, Viewer.new()) }
    if ui.is_pressed(:char('q'), mods: :ctrl, help: "quit") { ui.quit() }
  }

  ui.key_help()
}
