// A visitor's progress on one question.
import ./layout { Stage }
import ./question { Question }
import ./scene { Place }
import ./trail { Handover }

pub type Choice = Int where 0 <= it < question.choice_count

// What came of the visitor's latest try, and whether they've walked away since.
pub type Outcome =
  | not_tried       // They're still where the question opened.
  | set_off         // They've left there, and haven't tried yet.
  | traced          // They marked this scene, and it was the next handover.
  | already_traced  // They marked this scene, and it was an earlier one.
  | not_next        // They marked this scene, and it was neither.
  | moved_on        // They've left the scene that they marked.
  | wrong(Place)
  | solved

// The visitor is still at the scene where the question opened, or at the one that they just marked.
pub spec fn Outcome.is_fresh(self) -> Bool {
  self is :not_tried | :traced | :already_traced | :not_next
}

pub type Way = left | here | right

pub type Hunt {
  pub readonly question: Question,
  pub readonly traced_count: Size = 0,
  pub readonly ruled_out: Set<Place> = Set(),
  pub readonly outcome: Outcome = :not_tried,
}
  claim @traced_count <= @question.handovers.size
  // The right answer is never crossed off or called wrong, and giving it reveals the whole trail.
  claim not @ruled_out.has(@question.answer) and @outcome != :wrong(@question.answer)
  claim if @outcome == :solved { @traced_count == @question.handovers.size }

pub fn Hunt.new(take posed: Question) -> Hunt { Hunt { question: posed } }

pub fn Hunt.is_solved(self) -> Bool { @outcome == :solved }

pub fn Hunt.traced(self) -> List<Handover> { copy @question.clues()[..@traced_count] }

pub fn Hunt.next_clue(self) -> Handover? { @question.clues().get(@traced_count) }

// Where the next clue is, as seen from a stage. Returns none once no clue is left.
pub fn Hunt.way_from(self, stage: Stage) -> Way? {
  clue = try @next_clue()
  if clue.stage < stage { :left } else if clue.stage > stage { :right } else { :here }
}

// Where the thing is, as far as the visitor has traced it.
pub fn Hunt.last_known_place(self) -> Place { @next_clue()?.from else @question.answer }

pub fn Hunt.last_known_stage(self) -> Stage { @traced().last()?.stage else @question.start }

// Returns the stage of the next clue. Once none is left, it's that of the clue after `current`, so
// that the visitor can step through the whole trail again.
pub fn Hunt.hint(self, current: Stage) -> Stage {
  claim never panics
  claim @question.handovers.any(step => step.stage == result)
  claim if @next_clue() is some(clue) { result == clue.stage }

  if @next_clue() is some(clue) { return clue.stage }
  clues = @question.clues()
  match clues.find_where(clue => clue.stage == current) {
    some(at) => clues[(at + 1) % clues.size].stage
    none => clues[0].stage
  }
}

// The visitor says that this stage shows the next handover.
pub fn Hunt.mark(edit self, stage: Stage) {
  claim @is_solved() == (old self).is_solved() and @ruled_out == old @ruled_out

  // The next handover is always accepted, and no other scene ever is.
  spec is_next = (old self).next_clue()?.stage == stage
  claim @traced_count == old @traced_count + Int(is_next)
  claim @is_solved() or (@outcome == :traced) == is_next

  if @is_solved() { return }
  if @next_clue()?.stage == stage {
    @traced_count += 1
    @outcome = :traced
  } else {
    @outcome = if @traced().any(clue => clue.stage == stage) { :already_traced } else { :not_next }
  }
}

// The visitor goes to another scene. Only the reply to an answer holds wherever they are.
pub fn Hunt.leave_scene(edit self) {
  match @outcome {
    :not_tried => @outcome = :set_off
    :traced | :already_traced | :not_next => @outcome = :moved_on
    :set_off | :moved_on | :wrong(_) | :solved => {}
  }
}

// The right answer reveals the rest of the trail, and a wrong one is crossed off.
pub fn Hunt.choose(edit self, choice: Choice) {
  claim never panics
  claim @is_solved()
    == ((old self).is_solved() or @question.choices.get(choice) == @question.answer)
  claim @is_solved() or @traced_count == old @traced_count

  // A wrong answer is crossed off, and no other cross comes or goes.
  claim every place: Place {
    @ruled_out.has(place)
      == ((old @ruled_out).has(place) or (not @is_solved() and place == @question.choices[choice]))
  }

  if @is_solved() { return }
  chosen = @question.choices[choice]
  if chosen == @question.answer {
    @traced_count = @question.handovers.size
    @outcome = :solved
  } else {
    @ruled_out.add(chosen)
    @outcome = :wrong(chosen)
  }
}
