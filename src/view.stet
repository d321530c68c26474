// What the screen shows, and what each key does.
import extra/term_ui as ui
import extra/tui
import ./advice
import ./cells { Medium }
import ./daylight
import ./gallery
import ./hunt { Hunt }
import ./kiosk { Action, Kiosk }
import ./layout
import ./panorama
import ./ribbon
import ./roster
import ./scene { Place }
import ./tableau
import ./words { line_width }

const frame_time = 33ms
const drift_frame_time = 150ms
const idle_time = 2m

const text_lines = 7
const scene_rows = tableau.height / 2

const key_help = "←→ walk  ↑↓ zoom  Space mark  1-4 answer  h hint  b back  n next  w who"
const whos_who_help = "←→ select  Space or Enter follow  w close"
const following_help = "←→ their scenes  w who  s stop"

table action_for(key: tui.Key) -> Action? {
  :left                           => :earlier
  :right                          => :later
  :page_up                        => :hour_earlier
  :page_down                      => :hour_later
  :home                           => :dawn
  :end                            => :last_on_show
  :up or :char('+') or :char('=') => :zoom_in
  :down or :char('-')             => :zoom_out
  :char(' ') or :enter            => :mark
  :char('1')                      => :choose(0)
  :char('2')                      => :choose(1)
  :char('3')                      => :choose(2)
  :char('4')                      => :choose(3)
  :char('h')                      => :hint
  :char('b')                      => :back_to_trail
  :char('n')                      => :next_question
  :char('w')                      => :open_whos_who
  :char('s')                      => :stop_following
  else                            => none
}

table whos_who_action_for(key: tui.Key) -> Action? {
  :left                => :select_previous
  :right               => :select_next
  :char(' ') or :enter => :follow_selected
  :char('w')           => :close_whos_who
  else                 => none
}

// This runs again after every key or timer, so it changes the state only inside a handler.
pub fn show(edit state: Kiosk, medium: Medium) {
  handle_quit()
  handle_timers(edit state)

  ui.with_size((columns, rows) => {
    if not has_room(columns, rows) {
      ui.text(
        "Please enlarge this window to {line_width} by {text_lines + scene_rows}, or press q to quit."
      )
      return
    }

    handle_keys(edit state)
    if state.is_unattended {
      show_invitation(state, medium)
    } else if state.selected is some(who) {
      show_whos_who(state, who, medium)
    } else {
      show_question(state)
      show_scroll(state, medium)
      show_caption(state)
      show_progress(state.hunt)
      show_keys(state)
    }
  })
}

// No question is asked unless a whole scene fits. In a narrow window, a line may take two rows.
fn has_room(columns: Int, rows: Int) -> Bool {
  text_rows = if columns >= line_width { text_lines } else { 2 * text_lines }
  columns >= tableau.width and rows >= scene_rows + text_rows
}

// A capital counts as its small letter, so Caps Lock makes no difference.
fn pressed_key(event: tui.Event) -> tui.Key? {
  :key(key, :plain) = event else return none
  if key is :char(letter) { :char(letter.lower_ascii()) } else { key }
}

fn handle_quit() {
  ui.intercept_keys(event => {
    if pressed_key(event) != :char('q') { return false }
    ui.quit()
    true
  })
}

fn handle_keys(edit state: Kiosk) {
  ui.intercept_keys(event => {
    key = pressed_key(event) else return false
    if state.is_unattended { state.wake() } else { state.act(job_of(key, state) else return false) }
    true
  })
}

// A key that has no job just now doesn't count as use.
fn job_of(key: tui.Key, state: Kiosk) -> Action? {
  if state.selected is not none { return whos_who_action_for(key) }
  action = try action_for(key)
  if action == :stop_following and state.followed is none { none } else { action }
}

fn handle_timers(edit state: Kiosk) {
  period = if state.is_unattended { drift_frame_time } else { frame_time }
  if state.is_moving() and ui.every("animation", period) { state.animate() }

  // A new name starts the timer again.
  if not state.is_unattended and ui.after("idle {state.action_count}", idle_time) {
    state.leave_unattended()
  }
}

fn show_invitation(state: Kiosk, medium: Medium) {
  line("A DAY ALONG THE SCROLL", tui.Style { bold: true })
  line("Walk along the street, and you walk through the day.")
  show_scroll(state, medium)
  line(" ")
  line(words.ask(state.hunt.question), tui.Style { bold: true })
  line("Press Space to find out.")
  line(" ")
}

fn show_whos_who(state: Kiosk, selected: Place, medium: Medium) {
  entries = roster.of(state.on_show())
  ui.canvas((edit frame) => gallery.draw(edit frame, entries, selected, state.scroll.cast, medium))
  line(words.introduce(selected, state.on_show(), state.scroll.cast), tui.Style { bold: true })
  line(whos_who_help, tui.Style { dim: true })
}

fn show_question(state: Kiosk) {
  line(words.ask(state.hunt.question), tui.Style { bold: true })
  given = advice.of(state)
  line(given.text, tui.Style { color: given.color })
}

fn show_scroll(state: Kiosk, medium: Medium) {
  (stage, flagged) = (state.camera.stage, state.flagged())
  ui.canvas(
    (edit frame) => panorama.draw(edit frame, state.scroll.picture, state.camera, medium, flagged)
  )
  ui.row(height: :fixed(1), () => {
    ui.label(
      "{layout.clock(stage)} {daylight.name_at(layout.stage_center(stage))}",
      width: :fixed(16),
    )
    ui.canvas(
      (edit frame) => ribbon.draw(
        edit frame,
        stage,
        state.camera.last,
        state.hunt.traced(),
        flagged,
      )
    )
  })
}

fn show_caption(state: Kiosk) {
  caption = if state.camera.zoom == :close {
    words.caption(state.scroll.day.scenes[state.camera.stage], state.scroll.cast)
  } else {
    "Press ↑ to come closer, and see what they're doing."
  }

  line(caption, tui.Style { italic: true })
}

fn show_progress(search: Hunt) {
  line(words.trail_so_far(search))

  var runs = List<tui.Run>()
  for at, place in search.question.choices {
    (key, style) = if search.is_solved() and place == search.question.answer {
      ("✓", tui.Style { color: :green, bold: true })
    } else if search.ruled_out.has(place) {
      ("×", tui.Style { dim: true })
    } else {
      ("{at + 1}", tui.Style { bold: true })
    }

    runs.push(tui.Run { text: "  [{key}] {place.name()}  ", style })
  }

  ui.styled_text(runs, align: :center)
}

fn show_keys(state: Kiosk) {
  who = state.followed else return line(key_help, tui.Style { dim: true })
  status = words.following(who, state.on_show(), state.camera.stage)
  runs = [
    tui.Run { text: status, style: tui.Style { bold: true } },
    tui.Run { text: "    {following_help}", style: tui.Style { dim: true } },
  ]

  ui.styled_text(runs, align: :center)
}

fn line(text: Str, style: tui.Style = tui.Style {}) { ui.text(text, style, align: :center) }
