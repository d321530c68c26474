// Presses keys and reads the screen back, for the tests in visits/, which has a file for each
// subject.
import random
import ./advice { Advice }
import ./camera { Camera }
import ./eye
import ./picture { Picture }

pub const up = "\x1b[A"
pub const down = "\x1b[B"
pub const right = "\x1b[C"
pub const left = "\x1b[D"
pub const home = "\x1b[H"
pub const end = "\x1b[F"
pub const page_up = "\x1b[5~"
pub const page_down = "\x1b[6~"

// These work from the opening of seed 1.
pub const follow_baker = "w "
pub const follow_florist = "w" + right.repeat(4) + " "

// Draws one of the keys that work a question, which leaves out w and s. Hints and Space come up
// most often, so that trails get finished.
pub fn tracing_key(edit rng: random.Rng) -> Str {
  if rng.chance(0.03) { return "n" }
  if rng.chance(0.04) { return ["1", "2", "3", "4"][rng.below(4)] }
  if rng.chance(0.5) { return ["h", " "][rng.below(2)] }
  others = [left, right, page_up, page_down, home, end, up, down, "b"]
  others[rng.below(others.size)]
}

// A kiosk on a Session, which runs the view with no terminal.
pub data Screen { state: Kiosk, session: ui.Session, medium: Medium = :full_color }

// The kiosk as it starts with `--seed`, and perhaps `--until`.
pub fn Screen.new(
  size: (Int, Int) = (80, 24),
  seed: Int = 1,
  until: layout.LastHour? = none,
) -> Screen {
  last = until.map(hour => layout.stage_at(hour)) else layout.last_stage
  Screen { state: Kiosk(random.new(seed), last), session: ui.Session.new(size) }
}

pub fn Screen.render(edit self) -> Shot {
  frame =
    @session.render((edit provider) => with ui.View = edit provider { show(edit @state, @medium) })

  Shot { frame }
}

// Types the keys, and returns what's shown once the camera has come to rest.
pub fn Screen.press(edit self, keys: Str) -> Shot {
  @session.send_keys(keys)
  _ = @render()
  while @state.camera.is_gliding() { @state.animate() }
  @render()
}

pub fn Screen.wait(edit self, time: Duration) -> Shot {
  @session.advance(time)
  @render()
}

pub fn Screen.time_per_frame(self) -> Duration {
  if @state.is_unattended { drift_frame_time } else { frame_time }
}

// After these keys, the scene at ▲ and every line about the question have to be there in full.
pub fn Screen.expect_all_on_show_after(edit self, keys: Str) {
  shot = @press(keys)
  (painted, search, text) = (@state.scroll, @state.hunt, shot.unwrapped())
  shown = painted.day.scenes[@state.camera.stage]
  expect shot.shows_at_pointer(tableau.draw(shown, painted.cast))

  expect text.starts_with("{words.ask(search.question)} {advice.of(@state).text} ")
  expect text.contains("{words.caption(shown, painted.cast)} {words.trail_so_far(search)} [")
  for place in search.question.choices { expect text.contains("] {place.name()} ") }
  expect text.ends_with(single_spaced(key_help))
}

// What's on the screen at one moment.
pub data Shot { frame: tui.Frame }

pub fn Shot.text(self) -> Text { @frame.text() }

pub fn Shot.runs(self) -> List<List<tui.Run>> { @frame.runs() }

// All of the text as one line. Use this for a window of under 80 columns, where a line may take two
// rows, and so isn't where the readers below look for it.
pub fn Shot.unwrapped(self) -> Text { single_spaced(@text()) }

fn single_spaced(text: Str) -> Text { text.words().list().join(" ") }

pub fn Shot.is_drifting(self) -> Bool { @text().contains("A DAY ALONG THE SCROLL") }

pub fn Shot.is_cramped(self) -> Bool { @text().contains("enlarge") }

// A question is open, and can be traced.
pub fn Shot.is_asking(self) -> Bool { @text().contains("Trail:") }

// The picture takes up any spare rows, so the lines under it are counted from the bottom, from 1.
fn Shot.line_from_bottom(self, count: Int) -> Text { @text().lines()[@frame.rows - count] }

pub fn Shot.question(self) -> Text { @text().lines()[0].trim() }

// The question under the picture while the kiosk drifts.
pub fn Shot.inviting_question(self) -> Text { @line_from_bottom(3).trim() }

pub fn Shot.advice(self) -> Advice {
  [run] = @runs()[1].filter(part => not part.text.is_blank()) else panic("the line has one style")
  Advice { text: run.text.trim(), color: run.style.color }
}

// The time of day and the ribbon share a line.
fn Shot.time_and_ribbon(self) -> (Text, Text) {
  both = @line_from_bottom(5)
  (both[..16].trim_end(), both[16..])
}

// Such as "5:00 dawn".
pub fn Shot.time_of_day(self) -> Text { @time_and_ribbon().0 }

// Such as "5:00".
pub fn Shot.clock(self) -> Text { @time_of_day().cut(' ').0 }

pub fn Shot.ribbon(self) -> Text { @time_and_ribbon().1 }

pub fn Shot.caption(self) -> Text { @line_from_bottom(4).trim() }

pub fn Shot.trail(self) -> Text {
  @line_from_bottom(3).trim().strip_prefix("Trail: ") else panic("there's no trail")
}

pub fn Shot.choices(self) -> Text { single_spaced(@line_from_bottom(2)) }

// Returns the key that's shown beside a choice, in a window of any width.
pub fn Shot.key_for(self, name: Str) -> Text {
  ["1", "2", "3", "4"].first_where(key => @text().contains("[{key}] {name}"))
    else panic("it's on offer")
}

// The who's who's line about the selected one, who has to be the one that's marked.
pub fn Shot.introduction(self) -> Text {
  said = @line_from_bottom(2).trim()
  name = said.words().get(1) else panic("it names someone")
  expect @text().contains("► {name} ◄")
  said
}

pub fn Shot.last_line(self) -> Text { @line_from_bottom(1).trim() }

pub fn Shot.lists_whos_who_keys(self) -> Bool { @last_line() == whos_who_help }

// Such as "8:00 Following the florist, 1 of 5", or just "8:00" if nobody is followed.
pub fn Shot.clock_and_following(self) -> Text {
  if @last_line() == key_help { return @clock() }
  status = @last_line().strip_suffix(following_help) else panic("the keys are listed")
  "{@clock()} {status.trim()}"
}

pub fn Shot.pixels(self) -> Picture { eye.pixels(@frame) }

pub fn Shot.pointer(self) -> eye.Point? { eye.find_pointer(@frame) }

// All of a drawing is at the ▲, which is under the middle of a scene, or at its corner in the
// lowest window there can be.
pub fn Shot.shows_at_pointer(self, drawn: Picture) -> Bool {
  (seen, some(pointer)) = (@pixels(), @pointer()) else return false
  if @frame.rows == 21 {
    return eye.sees_at(seen, drawn, pointer.x + 1, pointer.y - 26)
  }

  [28, 29].any(rise => eye.sees_at(seen, drawn, pointer.x - 28, pointer.y - rise))
}

pub fn Shot.pennants(self) -> List<eye.Point> { eye.find_pennants(@frame) }

// A row of the mounting has just these hours.
pub fn Shot.has_hours(self, hours: [Str]) -> Bool {
  @text().lines().any(row => row.replace("▀", " ").words().list() == hours)
}

pub type Situation = in_use | choosing | following | drifting | cramped

pub data KeyEffect { shown: Text, search: Hunt, lens: Camera, action_count: Int, has_quit: Bool }

// Returns all that comes of a key, for a visitor who has marked a handover and walked on.
pub fn effect_of(key: Char, situation: Situation, opening: Kiosk) -> KeyEffect {
  var screen = Screen { state: opening, session: ui.Session.new((80, 24)) }
  _ = screen.press("h " + right)
  match situation {
    :in_use => {}
    :choosing => _ = screen.press("w")
    :following => _ = screen.press("w ")
    :drifting => expect screen.wait(2m).is_drifting()
    :cramped => screen.session.resize((80, 20))
  }

  _ = screen.render()
  screen.session.send_keys("{key}")
  KeyEffect {
    shown: screen.render().text(),
    search: screen.state.hunt,
    lens: screen.state.camera,
    action_count: screen.state.action_count,
    has_quit: screen.session.has_quit(),
  }
}
