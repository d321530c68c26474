// What the screen shows, and what each key does.
import extra/term_ui as ui
import extra/tui
import ./daylight
import ./kiosk { Action, Kiosk }
import ./layout
import ./panorama

const frame_time = 33ms

table action_for(key: tui.Key) -> Action? {
  :left                           => :earlier
  :right                          => :later
  :page_up                        => :hour_earlier
  :page_down                      => :hour_later
  :home                           => :dawn
  :end                            => :night
  :up or :char('+') or :char('=') => :zoom_in
  :down or :char('-')             => :zoom_out
  else                            => none
}

// This runs again after every key or timer, so it changes the state only inside a handler.
pub fn show(edit state: Kiosk) {
  ui.intercept_keys(event => {
    :key(key, :plain) = event else return false
    state.act(action_for(key) else return false)
    true
  })

  if ui.is_pressed(:char('q')) { ui.quit() }
  if state.camera.is_gliding() and ui.every("glide", frame_time) { state.glide() }

  stage = state.camera.stage
  ui.canvas((edit frame) => panorama.draw(edit frame, state.scroll.picture, state.camera))
  ui.label("{layout.clock(stage)} {daylight.name_at(layout.stage_center(stage))}")
  ui.text("←→ walk  ↑↓ zoom  q quit", style: tui.Style { dim: true })
}
