// The whole screen. The session is only ever read, so nothing the user does can change a timeline.
pub module

import extra/term_ui as ui
import rules/session { Session }
import ./picker { Picker }

pub type App { picker: Picker }

pub fn App.new(session: Session) -> App { App { picker: Picker.new(session) } }

// This runs again after every key, so it changes the state only inside a handler.
pub fn App.show(edit self, session: Session) {
  _ = @picker.show(session)
  if ui.is_pressed(:char('q'), mods: :ctrl, help: "quit") { ui.quit() }
  ui.key_help()
}
