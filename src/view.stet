// What the screen shows, and what each key does.
import extra/term_ui as ui
import ./app { App }
import ./clock { time_text }

// This runs again after every key or timer, so the state changes only inside a handler.
pub fn show(edit app: App) {
  ui.panel("Holding Above the Storm", height: :fill, () => ui.label(time_text(app.now)))
  if not app.is_paused and ui.every("minute", 500ms) { app.now += 1 }
  if ui.is_pressed(:char(' '), help: "pause") { app.is_paused = not app.is_paused }
  if ui.is_pressed(:char('q'), help: "quit") { ui.quit() }
  ui.key_help()
}
