// A Session runs the view with no terminal.
import random
import ./advice { Advice }
import ./camera { Camera }
import ./eye
import ./picture { Picture }

pub const up = "\x1b[A"
pub const down = "\x1b[B"
pub const right = "\x1b[C"
pub const left = "\x1b[D"
pub const home = "\x1b[H"
pub const end = "\x1b[F"
pub const page_up = "\x1b[5~"
pub const page_down = "\x1b[6~"

// These work from the opening of seed 1.
pub const follow_baker = "w "
pub const follow_florist = "w" + right.repeat(4) + " "

// Draws one of the keys that work a question, which leaves out w and s. Hints and Space come up
// most often, so that trails get finished.
pub fn tracing_key(edit rng: random.Rng) -> Str {
  if rng.chance(0.03) { return "n" }
  if rng.chance(0.04) { return ["1", "2", "3", "4"][rng.below(4)] }
  if rng.chance(0.5) { return ["h", " "][rng.below(2)] }
  others = [left, right, page_up, page_down, home, end, up, down, "b"]
  others[rng.below(others.size)]
}

// A kiosk on a Session, which runs the view with no terminal.
pub data Screen { state: Kiosk, session: ui.Session, medium: Medium = :full_color }

// The kiosk as it starts with `--seed`, and perhaps `--until`.
pub fn Screen.new(
  size: (Int, Int) = (80, 24),
  seed: Int = 1,
  until: layout.LastHour? = none,
) -> Screen {
  last = until.map(hour => layout.stage_at(hour)) else layout.last_stage
  Screen { state: Kiosk(random.new(seed), last), session: ui.Session.new(size) }
}

pub fn Screen.render(edit self) -> Shot {
  frame =
    @session.render((edit provider) => with ui.View = edit provider { show(edit @state, @medium) })

  Shot { frame }
}

// Types the keys, and returns what's shown once the camera has come to rest.
pub fn Screen.press(edit self, keys: Str) -> Shot {
  @session.send_keys(keys)
  _ = @render()
  while @state.camera.is_gliding() { @state.animate() }
  @render()
}

pub fn Screen.wait(edit self, time: Duration) -> Shot {
  @session.advance(time)
  @render()
}

pub fn Screen.time_per_frame(self) -> Duration {
  if @state.is_unattended { drift_frame_time } else { frame_time }
}

// After these keys, the scene at ▲ and every line about the question have to be there in full.
pub fn Screen.expect_all_on_show_after(edit self, keys: Str) {
  shot = @press(keys)
  (painted, search, text) = (@state.scroll, @state.hunt, shot.unwrapped())
  shown = painted.day.scenes[@state.camera.stage]
  expect shot.shows_at_pointer(tableau.draw(shown, painted.cast))

  expect text.starts_with("{words.ask(search.question)} {advice.of(@state).text} ")
  expect text.contains("{words.caption(shown, painted.cast)} {words.trail_so_far(search)} [")
  for place in search.question.choices { expect text.contains("] {place.name()} ") }
  expect text.ends_with(key_help.words().list().join(" "))
}

// What's on the screen at one moment.
pub data Shot { frame: tui.Frame }

pub fn Shot.text(self) -> Text { @frame.text() }

pub fn Shot.runs(self) -> List<List<tui.Run>> { @frame.runs() }

// All of the text as one line. Use this for a window of under 80 columns, where a line may take two
// rows, and so isn't where the readers below look for it.
pub fn Shot.unwrapped(self) -> Text { single_spaced(@text()) }

fn single_spaced(text: Str) -> Text { text.words().list().join(" ") }

pub fn Shot.is_drifting(self) -> Bool { @text().contains("A DAY ALONG THE SCROLL") }

pub fn Shot.is_cramped(self) -> Bool { @text().contains("enlarge") }

// A question is open, and can be traced.
pub fn Shot.is_asking(self) -> Bool { @text().contains("Trail:") }

// The picture takes up any spare rows, so the lines under it are counted from the bottom, from 1.
fn Shot.line_from_bottom(self, count: Int) -> Text { @text().lines()[@frame.rows - count] }

pub fn Shot.question(self) -> Text {
  if @is_drifting() { @line_from_bottom(3).trim() } else { @text().lines()[0].trim() }
}

pub fn Shot.advice(self) -> Advice {
  [run] = @runs()[1].filter(part => not part.text.is_blank()) else panic("the line has one style")
  Advice { text: run.text.trim(), color: run.style.color }
}

// The time of day and the ribbon share a line.
fn Shot.time_and_ribbon(self) -> (Text, Text) {
  both = @line_from_bottom(5)
  (both[..16].trim_end(), both[16..])
}

// Such as "5:00 dawn".
pub fn Shot.time_of_day(self) -> Text { @time_and_ribbon().0 }

// Such as "5:00".
pub fn Shot.clock(self) -> Text { @time_of_day().cut(' ').0 }

pub fn Shot.ribbon(self) -> Text { @time_and_ribbon().1 }

pub fn Shot.caption(self) -> Text { @line_from_bottom(4).trim() }

pub fn Shot.trail(self) -> Text {
  @line_from_bottom(3).trim().strip_prefix("Trail: ") else panic("there's no trail")
}

pub fn Shot.choices(self) -> Text { single_spaced(@line_from_bottom(2)) }

// Returns the key that's shown beside a choice, in a window of any width.
pub fn Shot.key_for(self, name: Str) -> Text {
  ["1", "2", "3", "4"].first_where(key => @text().contains("[{key}] {name}"))
    else panic("it's on offer")
}

// The who's who's line about the selected one, who has to be the one that's marked.
pub fn Shot.introduction(self) -> Text {
  said = @line_from_bottom(2).trim()
  name = said.words().get(1) else panic("it names someone")
  expect @text().contains("► {name} ◄")
  said
}

pub fn Shot.last_line(self) -> Text { @line_from_bottom(1).trim() }

pub fn Shot.lists_whos_who_keys(self) -> Bool { @last_line() == whos_who_help }

// Such as "8:00 Following the florist, 1 of 5", or just "8:00" if nobody is followed.
pub fn Shot.clock_and_following(self) -> Text {
  if @last_line() == key_help { return @clock() }
  status = @last_line().strip_suffix(following_help) else panic("the keys are listed")
  "{@clock()} {status.trim()}"
}

pub fn Shot.pixels(self) -> Picture { eye.pixels(@frame) }

pub fn Shot.pointer(self) -> eye.Point? { eye.find_pointer(@frame) }

// All of a drawing is at the ▲, which is under the middle of a scene, or at its corner in the
// lowest window there can be.
pub fn Shot.shows_at_pointer(self, drawn: Picture) -> Bool {
  (seen, some(pointer)) = (@pixels(), @pointer()) else return false
  if @frame.rows == 21 {
    return eye.sees_at(seen, drawn, pointer.x + 1, pointer.y - 26)
  }

  [28, 29].any(rise => eye.sees_at(seen, drawn, pointer.x - 28, pointer.y - rise))
}

pub fn Shot.pennants(self) -> List<eye.Point> { eye.find_pennants(@frame) }

// A row of the mounting has just these hours.
pub fn Shot.has_hours(self, hours: [Str]) -> Bool {
  @text().lines().any(row => row.replace("▀", " ").words().list() == hours)
}

pub type Situation = in_use | choosing | following | drifting | cramped

pub data KeyEffect { shown: Text, search: Hunt, lens: Camera, action_count: Int, has_quit: Bool }

// Returns all that comes of a key, for a visitor who has marked a handover and walked on.
pub fn effect_of(key: Char, situation: Situation, opening: Kiosk) -> KeyEffect {
  var screen = Screen { state: opening, session: ui.Session.new((80, 24)) }
  _ = screen.press("h " + right)
  match situation {
    :in_use => {}
    :choosing => _ = screen.press("w")
    :following => _ = screen.press("w ")
    :drifting => expect screen.wait(2m).is_drifting()
    :cramped => screen.session.resize((80, 20))
  }

  _ = screen.render()
  screen.session.send_keys("{key}")
  KeyEffect {
    shown: screen.render().text(),
    search: screen.state.hunt,
    lens: screen.state.camera,
    action_count: screen.state.action_count,
    has_quit: screen.session.has_quit(),
  }
}

// Goes once round the who's who, and reads each name with its number of scenes.
fn scene_counts(edit screen: Screen) -> Map<Text, Int> {
  var counts = Map<Text, Int>(), shot = screen.press("w")
  loop {
    said = shot.introduction().words().map(word => copy word)
    if counts.has(said[1]) { return counts }
    counts[said[1]] = said[said.size - 2].to_int() else panic("it gives a number")
    shot = screen.press(right)
  }
}

test "until 18:00, the who's who counts only the scenes on show" {
  var screen = Screen(until: 18)
  counts = scene_counts(edit screen)
  expect counts.size == 15
  expect ["baker", "florist", "logger", "weaver", "cart"].map(name => counts[name])
    == [6, 4, 9, 5, 3]
}

test "whoever is only in scenes that are rolled up is left out of the who's who" {
  var whole = Screen(seed: 26), rolled = Screen(seed: 26, until: 17)
  counts = scene_counts(edit rolled)
  expect scene_counts(edit whole).keys().filter(name => not counts.has(name)) == ["donkey"]
}

test "until 18:00, → goes through four of the florist's scenes, and then the following ends" {
  var screen = Screen(until: 18)
  expect screen.press(follow_florist).clock_and_following() == "8:00 Following the florist, 1 of 4"
  expect screen.press(right.repeat(3)).clock_and_following()
    == "16:15 Following the florist, 4 of 4"
  (before, some(after)) = screen.render().ribbon().cut_text("▲") else panic("there's no ▲")
  expect before.count("⚑") == 3 and after.count("⚑") == 0
  expect screen.press(right).clock_and_following() == "16:30"
}

test "until 20:00, →, Page Down and End stop at that scene, which is at the ribbon's end" {
  var screen = Screen(until: 20)
  expect screen.render().clock_and_following() == "5:00"
  expect screen.render().question() == "Where did the baker's lost key end up?"
  expect screen.press(up + up + end).clock_and_following() == "20:00"
  at_the_end = screen.render()
  expect at_the_end.caption() == "The miller (top hat) carries a fan."
  expect at_the_end.ribbon() == "─".repeat(63) + "▲"
  for key in [right, page_down] { expect screen.press(key).runs() == at_the_end.runs() }
  expect screen.press(left).clock_and_following() == "19:45"
}

// The pixels of the stage at ▲, from there up to the sky. The brocade above that doesn't move with
// the scroll.
fn stage_at_pointer(shot: Shot, scale: Int) -> Picture {
  pointer = shot.pointer() else panic("there's no ▲")
  var cut_out = Picture(72 / scale, (layout.tableau_top + tableau.height) / scale)
  cut_out.stamp(shot.pixels(), cut_out.width / 2 - pointer.x, cut_out.height - pointer.y)
  cut_out
}

test "until 18:00, that scene ends the picture at every zoom, and looks as on the whole scroll" {
  var screen = Screen((160, 48), until: 18), whole = Screen((160, 48))
  expect screen.press(end).clock_and_following() == "18:00"
  expect whole.press(page_down.repeat(13)).clock_and_following() == "18:00"
  expect screen.render().has_hours(["15:00", "16:00", "17:00", "18:00"])
  expect screen.press(left).clock_and_following() == "17:30"
  expect screen.press(page_down).clock_and_following() == "18:00"

  for (keys, scale) in [("", 6), (up, 3), (up, 1)] {
    (shot, unrolled) = (screen.press(keys), whole.press(keys))
    expect shot.pointer()?.x == 160 - 36 / scale  // The stage's edge is the window's.
    expect stage_at_pointer(shot, scale) == stage_at_pointer(unrolled, scale)
  }

  expect screen.render().caption().starts_with("The weaver ")
}

test "until 20:00, the baker's key can still be traced to the roofer" {
  var screen = Screen(until: 20)
  traced = screen.press("h h h h ")
  expect traced.trail() == "baker → donkey → florist → potter → roofer"
  expect screen.press(traced.key_for("roofer")).advice().text.contains("Right, the roofer!")
}

test "until 20:00, the drift starts again at dawn from there" {
  var screen = Screen(until: 20), times = List<Text>()
  _ = screen.render()
  var shot = screen.wait(2m)
  for _ in 0..62 * 12 {
    times.push(shot.clock())
    shot = screen.wait(screen.time_per_frame())
  }

  times.dedup()
  expect times.first_items(62) == List.filled_by(61, stage => layout.clock(stage)) + ["5:00"]
}

test "without --until, End goes to 22:45, and the logger is in 11 scenes" {
  var screen = Screen()
  expect screen.press(end).clock_and_following() == "22:45"
    and scene_counts(edit screen)["logger"] == 11
}

test "with --until, the clock never passes that hour, whatever is pressed and however long it's left" {
  set_time_limit(120s)
  (hour, seed) = each((17, 52), (18, 247), (20, 0), (22, 1))
  var screen = Screen(seed: seed, until: hour), rng = random.new(seed)
  var days = Set<List<scene.Scene>>(), latest = 0
  for _ in 0..400 {
    if rng.chance(0.03) {
      _ = screen.wait(2m)
      for _ in 0..rng.below(1_000) { screen.state.animate() }
    } else {
      follow = "w" + right.repeat(rng.below(15)) + " " + right.repeat(rng.below(8))
      _ = screen.press(
        if rng.chance(0.1) { follow } else if rng.chance(0.1) { "n" } else { tracing_key(edit rng) }
      )
    }

    (hours, some(minutes)) = screen.render().clock().cut(':') else panic("no clock")
    latest = max(latest, "{hours}{minutes}".to_int() else panic("no time"))
    days.add(screen.state.scroll.day.scenes)
  }

  expect latest == 100 * hour and days.size >= 3
}

test "with --until, each question can be traced by walking, and its answer is where the walk led" {
  set_time_limit(120s)
  (hour, seed) = each((17, 1), (17, 52), (19, 0), (22, 3))
  var screen = Screen(seed: seed, until: hour)
  for _ in 0..8 {
    var shot = screen.press(up + up)
    is_going_back = shot.question().contains("Whose was it at dawn?")
    for _ in 0..=4 * (hour - 5) {
      shot = screen.press(" ")
      if shot.advice().text.contains("The trail is complete") { break }
      _ = screen.press(if is_going_back { left } else { right })
    }

    names = shot.trail().split_text(" → ").map(name => copy name)
    answer = names[if is_going_back { 0 } else { names.size - 1 }]
    expect not names.has("?")
    expect screen.press(shot.key_for(answer)).advice().text.contains("Right, the {answer}!")
    _ = screen.press("n")
  }
}

test "until 17:00, the weaver is a choice for the baker's key, since the weaver has the other" {
  var screen = Screen(until: 17)
  asked = screen.render()
  expect asked.question() == "Where did the baker's lost key end up?"
  expect asked.choices() == "[1] roofer [2] drummer [3] weaver [4] sweep"
  expect screen.press("3").choices() == "[1] roofer [2] drummer [×] weaver [4] sweep"
  expect screen.press("1").choices() == "[✓] roofer [2] drummer [×] weaver [4] sweep"
}

test "until 17:00, the choices ignore a handover at 17:15, and are as fair on the next scroll" {
  var screen = Screen(until: 17)
  asked = screen.press("n3")
  expect asked.question() == "Where did the logger's teapot end up?"
  expect asked.choices() == "[1] farmer [2] roofer [✓] barrow [4] logger"

  later = screen.press("nn3")
  expect later.question() == "Where did the baker's lost key end up?"
  expect later.choices() == "[1] farmer [2] sweep [✓] roofer [4] potter"
}

test "until 17:00, the choices count a handover in the very last scene" {
  var screen = Screen(seed: 3, until: 17)
  asked = screen.press("n2")
  expect asked.question() == "Where did the weaver's lost teapot end up?"
  expect asked.choices() == "[1] weaver [✓] farmer [3] drummer [4] fowler"
}

test "the choices for the baker's key follow the hour at which the street ends" {
  (hour, third): (layout.LastHour?, Str) = each((20, "drummer"), (22, "shrine"), (none, "shrine"))
  var screen = Screen(until: hour)
  asked = screen.render()
  expect asked.question() == "Where did the baker's lost key end up?"
  expect asked.choices() == "[1] roofer [2] weaver [3] {third} [4] sweep"
}

test "until 17:00, a question that's traced back toward dawn starts from that hour" {
  var screen = Screen(seed: 0, until: 17)
  asked = screen.render()
  expect asked.question() == "By 17:00 the farmer has a fan. Whose was it at dawn?"
  expect asked.choices() == "[1] miller [2] fisher [3] sweep [4] logger"
}

test "a question says \"By night\" only if nothing is rolled up" {
  (hour, time): (layout.LastHour?, Str) = each((20, "20:00"), (22, "22:00"), (none, "night"))
  var screen = Screen(until: hour)
  asked = screen.press("nn")
  expect asked.question() == "By {time} a teapot lies on the hay cart. Whose was it at dawn?"
  expect asked.choices() == "[1] logger [2] miller [3] fowler [4] roofer"
}

test "until 20:00, the question under the drifting picture gives that hour too" {
  var screen = Screen(until: 20)
  _ = screen.press("n")
  invitation = screen.wait(2m)
  expect invitation.is_drifting()
  expect invitation.question() == "By 20:00 a teapot lies on the hay cart. Whose was it at dawn?"
}

// Returns each word that's a time by the clock, or the name of a part of the day.
fn times_in(text: Str) -> List<Text> {
  names = List.filled_by(72, stage => daylight.name_at(layout.stage_center(stage)))
  text.words()
    .map(word => word.trim_chars(ascii_set(".,?")).lower_ascii())
    .filter(word => word.contains(":") or names.has(word))
}

test "with --until, the only times that a question gives are the two ends of the street" (
  seed: Int,
  hour: layout.LastHour,
) {
  set_time_limit(120s)
  var screen = Screen(seed: seed, until: hour)
  _ = screen.render()
  for _ in 0..4 {
    inviting = screen.wait(2m).question()
    asked = screen.press(" ").question()
    (first, last) = (screen.press(home), screen.press(end))
    ends = [last.clock(), times_in(first.time_of_day())[1]]
    expect asked == inviting and asked.ends_with("?")
    expect times_in(asked) == if asked.contains("Whose") { ends[..] } else { [] }
  }
}

test "until 17:00, even the baker's key is left out if its trail runs on" {
  var whole = Screen(seed: 0), rolled = Screen(seed: 0, until: 17)
  expect whole.render().question() == "Where did the baker's lost key end up?"
  expect whole.state.hunt.question.handovers.any(step => step.stage > layout.stage_at(17))
  while rolled.state.scroll.day.scenes == whole.state.scroll.day.scenes {
    expect rolled.state.hunt.question.thing != :first_key
    _ = rolled.press("n")
  }
}

test "someone's two scenes may include one that's rolled up" {
  var whole = Screen(seed: 1826), rolled = Screen(seed: 1826, until: 17)
  expect scene_counts(edit whole)["sweep"] >= 2 and scene_counts(edit rolled)["sweep"] == 1
}
