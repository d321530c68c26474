// The kiosk's state, and what a visitor can do to it. It knows nothing about the screen.
part kiosk_proof, kiosk_rules

import random { Rng }
import ./camera { Camera }
import ./hunt { Choice, Hunt }
import ./layout { Stage }
import ./question { Question }
import ./roster
import ./scene { Place, Scene, Thing }
import ./scroll { Scroll }
import ./story
import ./tableau
import ./trail { Handover }
import ./words

pub type Action =
  | earlier
  | later
  | hour_earlier
  | hour_later
  | dawn
  | last_on_show
  | zoom_in
  | zoom_out
  | mark
  | choose(Choice)
  | hint
  | back_to_trail
  | next_question
  | open_whos_who
  | select_previous
  | select_next
  | close_whos_who
  | follow_selected
  | stop_following

const stages_per_hour = 4

// The scroll is large, and the state is copied for each key, so the copies share it.
pub type Kiosk {
  pub readonly scroll: Frozen<Scroll>,
  pub readonly camera: Camera,
  pub readonly hunt: Hunt,
  pub readonly selected: Place? = none,  // in the who's who, or none while that's closed
  pub readonly followed: Place? = none,
  pub readonly is_unattended: Bool = false,
  pub readonly action_count: Int = 0,
  unasked: List<Question>,
  rng: Rng,
}
  // A miss is never on record while the camera is at the next handover.
  claim if @hunt.outcome == :not_next { @hunt.next_clue()?.stage != @camera.stage }
  // The question that's open, and each that's still to come, is about the scroll on show.
  claim @hunt.question.is_about(@scroll.day)
  claim every posed in @unasked { posed.is_about(@scroll.day) }
  // Each is made for the stretch on show, so none leads into the hours that are rolled up.
  claim @hunt.question.last == @camera.last
  claim every posed in @unasked { posed.last == @camera.last }
  // Only someone who is in a scene on show is ever selected or followed.
  claim if @selected is some(who) { roster.is_listed(@on_show(), who) }
  claim if @followed is some(who) { roster.is_listed(@on_show(), who) }

// Paints a scroll, and opens on its first question with the whole town in view. On this scroll and
// every later one, the scenes after `last` stay rolled up.
pub fn Kiosk.new(take rng: Rng, last: Stage = layout.last_stage) -> Kiosk {
  require last >= layout.stage_at(17)  // A much shorter stretch might never hold a whole trail.
  claim result.has_just_opened() and result.camera.last == last
  claim if layout.is_whole_scroll(last) { result.hunt.question.thing == :first_key }

  // A scroll that has no whole trail on show has nothing to ask, so it's passed over.
  loop {
    painted = Scroll.new(edit rng)
    var unasked = question.all_within(question.pose_all(painted, edit rng), painted.day, last)
    if unasked.is_empty() { continue }

    first = unasked.remove(0)
    return Kiosk {
      scroll: Frozen.of(painted),
      camera: Camera(first.start, :town, last),
      hunt: Hunt(first),
      unasked,
      rng,
    }
  }
}

// The rules that this claims by name are in kiosk_rules.stet.
pub fn Kiosk.act(edit self, action: Action) {
  claim @action_count > old @action_count  // The idle timer starts again whenever this changes.
  claim @camera.last == old @camera.last   // What's rolled up stays so, even on a new scroll.
  claim only_asking_changes_the_question(old self, action, self)
  claim progress_is_earned_and_kept(old self, action, self)
  claim marking_up_close_gets_a_remark(old self, action, self)
  claim looking_about_keeps_the_remark(old self, action, self)
  claim hint_shows_the_next_handover(old self, action, self)
  claim arrow_keeps_the_zoom(old self, action, self)
  claim arrow_goes_to_their_nearest_scene(old self, action, self)
  claim following_starts_at_their_scene(old self, action, self)
  claim following_lasts_until_it_is_ended(old self, action, self)
  claim following_costs_nothing(old self, action, self)

  @action_count += 1
  match action {
    :earlier => @step(-1)
    :later => @step(1)
    :hour_earlier => @walk(-stages_per_hour)
    :hour_later => @walk(stages_per_hour)
    :dawn => @go_to(0)
    :last_on_show => @go_to(@camera.last)
    :zoom_in => @camera.zoom = @camera.zoom.closer
    :zoom_out => @camera.zoom = @camera.zoom.further
    :mark if @camera.zoom == :close => @hunt.mark(@camera.stage)
    :mark => @look_closely(@camera.stage)
    :choose(choice) => @hunt.choose(choice)
    :hint => @look_closely(@hunt.hint(@camera.stage))
    :back_to_trail => @look_closely(@hunt.last_known_stage())
    :next_question => @ask_next()
    :open_whos_who => @selected = roster.rightmost_in(@scroll.day.scenes[@camera.stage])
    :select_previous => @move_selection(-1)
    :select_next => @move_selection(1)
    :close_whos_who => @selected = none
    :follow_selected => if @selected is some(who) { @follow(who) }
    :stop_following => @followed = none
  }
}

// The visitor has walked away, so the next one gets a fresh question.
pub fn Kiosk.leave_unattended(edit self) {
  claim @selected is none and @followed is none
  claim @camera.last == old @camera.last

  @ask_next()
  @camera = Camera(0, :town, @camera.last)
  @is_unattended = true
}

// A visitor has come, and is taken to the start of the trail.
pub fn Kiosk.wake(edit self) {
  claim @has_just_opened() and @hunt.question == old @hunt.question and not @is_unattended
  claim @camera.last == old @camera.last

  @is_unattended = false
  @open(@hunt.question)
}

pub spec fn Kiosk.has_just_opened(self) -> Bool {
  @camera.stage == @hunt.question.start
    and @hunt.outcome == :not_tried
    and @hunt.traced_count == 0
    and @hunt.ruled_out.is_empty()
    and @selected is none
    and @followed is none
}

// The scenes that aren't rolled up, from dawn on.
pub fn Kiosk.on_show(self) -> [Scene] {
  claim result.is_prefix_of(@scroll.day.scenes) and result.size - 1 == @camera.last

  @scroll.day.scenes[..@camera.last + 1]
}

// The scenes of whoever is followed, which the ribbon and the picture flag.
pub fn Kiosk.flagged(self) -> List<Stage> {
  claim every stage in 0..story.scene_count {
    result.has(stage)
      == (stage <= @camera.last and @followed is some(who) and @scroll.day.scenes[stage].has(who))
  }

  who = @followed else return []
  roster.sightings(@on_show(), who).map(stage => Stage(stage))
}

pub fn Kiosk.is_moving(self) -> Bool { @is_unattended or @camera.is_gliding() }

// Advances the picture by one frame.
pub fn Kiosk.animate(edit self) {
  claim @camera.last == old @camera.last

  if @is_unattended {
    @hunt.leave_scene()
    @camera.drift()
  } else {
    @camera.glide()
  }
}

fn Kiosk.go_to(edit self, stage: Stage) {
  proved require stage <= @camera.last

  if stage != @camera.stage { @hunt.leave_scene() }
  @camera.head_for(stage)
}

fn Kiosk.walk(edit self, stages: Int) { @go_to(@camera.stage_after(stages)) }

// An arrow goes to the nearest scene on its side of whoever is followed. If there's none, the
// following ends, and it takes its ordinary stride.
fn Kiosk.step(edit self, direction: roster.Direction) {
  if @followed is some(who)
      and roster.nearest_sighting(@on_show(), who, @camera.stage, direction) is some(stage) {
    @go_to(stage)
  } else {
    @followed = none
    @walk(direction * @camera.zoom.stride)
  }
}

fn Kiosk.follow(edit self, who: Place) {
  proved require roster.is_listed(@on_show(), who)

  is_here = @scroll.day.scenes[@camera.stage].has(who)
  @look_closely(if is_here { @camera.stage } else { roster.sightings(@on_show(), who)[0] })
  @selected = none
  @followed = who
}

fn Kiosk.look_closely(edit self, stage: Stage) {
  proved require stage <= @camera.last

  @go_to(stage)
  @camera.zoom = :close
}

fn Kiosk.move_selection(edit self, steps: Int) {
  if @selected is some(who) { @selected = roster.entry_after(@on_show(), who, steps) }
}

// The camera moves first, so that going to the start doesn't count as setting off from it.
fn Kiosk.open(edit self, take posed: Question) {
  proved require posed.is_about(@scroll.day) and posed.last == @camera.last

  @look_closely(posed.start)
  @hunt = Hunt(posed)
  @selected = none
  @followed = none
}

// A scroll and its questions are only ever replaced together.
fn Kiosk.ask_next(edit self) {
  if @unasked.is_empty() {
    self = Kiosk { ..Kiosk(@rng, @camera.last), action_count: @action_count }
  } else {
    @open(@unasked.remove(0))
  }
}
