// The record of one day: its scenes in order, and where every thing is between them.
import ./scene { Place, Scene, Thing }

// Where every thing is at one moment, in the order of `Thing.all`. Each has exactly one place.
pub data Whereabouts { places: List<Place> } where places.size == Thing.all.size

pub fn Whereabouts.place(self, thing: Thing) -> Place { @places[Int(thing)] }

pub fn Whereabouts.thing_at(self, place: Place) -> Thing? {
  claim (result is none) == not @places.has(place)

  Thing.all.first_where(thing => @place(thing) == place)
}

// Nobody holds two things at once, so two that look the same can't be mixed up in someone's hands.
pub spec fn are_apart(now: Whereabouts) -> Bool {
  every one: Thing {
    every other: Thing { one == other or now.place(one) != now.place(other) }
  }
}

fn Whereabouts.is_one_to_a_place(self) -> Bool {
  claim result == are_apart(self)

  Thing.all.all(one => Thing.all.all(other => one == other or @place(one) != @place(other)))
}

// A scene is true to the moments on either side of it if each thing that it shows goes from and to
// the places that it shows, and each other thing stays where it is, which is outside the scene.
pub spec fn is_true_to(scene: Scene, before: Whereabouts, after: Whereabouts) -> Bool {
  every thing: Thing {
    match scene.move_of(thing) {
      some(move) => before.place(thing) == move.from and after.place(thing) == move.to
      none => after.place(thing) == before.place(thing) and not scene.has(before.place(thing))
    }
  }
}

// A scene can happen if the things that it shows are where it picks them up, and no other is in it.
pub spec fn can_happen(scene: Scene, before: Whereabouts) -> Bool {
  every thing: Thing {
    match scene.move_of(thing) {
      some(move) => before.place(thing) == move.from
      none => not scene.has(before.place(thing))
    }
  }
}

fn Whereabouts.allows(self, scene: Scene) -> Bool {
  claim result == can_happen(scene, self)

  Thing.all.all(thing => match scene.move_of(thing) {
    some(move) => @place(thing) == move.from
    none => not scene.has(@place(thing))
  })
}

fn Whereabouts.after(self, scene: Scene) -> Whereabouts {
  claim every thing: Thing {
    result.place(thing) == (scene.move_of(thing)?.to else @place(thing))
  }

  Whereabouts { places: Thing.all.map(thing => scene.move_of(thing)?.to else @place(thing)) }
}

// Scene `i` comes between `moments[i]` and `moments[i + 1]`.
pub type Day { pub readonly scenes: List<Scene>, pub readonly moments: List<Whereabouts> }
  claim @moments.size == @scenes.size + 1
  claim every i, scene in @scenes { is_true_to(scene, @moments[i], @moments[i + 1]) }
  claim every moment in @moments { are_apart(moment) }

// Returns none if two things start in the same place.
pub fn Day.new(take dawn: Whereabouts) -> Day? {
  claim (result is not none) == are_apart(dawn)
  claim if result is some(made) { made.scenes.is_empty() and made.moments == [dawn] }

  if dawn.is_one_to_a_place() { Day { scenes: [], moments: [dawn] } } else { none }
}

pub fn Day.dawn(self) -> read Whereabouts { @moments[0] }

pub fn Day.latest(self) -> read Whereabouts { @moments[@scenes.size] }

// Where every thing is once the scene on this stage is over.
pub fn Day.moment_after(self, stage: Size) -> read Whereabouts { @moments[stage + 1] }

pub spec fn Day.places_left_by(self, thing: Thing) -> [Place] {
  @scenes.filter_map(shown => shown.departure_of(thing))
}

// Adds the next scene. Returns false, and changes nothing, if it couldn't happen now.
pub fn Day.add(edit self, scene: Scene) -> Bool {
  claim result == can_happen(scene, (old self).latest())
  claim @scenes == if result { old @scenes + [scene] } else { old @scenes }
  claim @moments == if result { old @moments + [@latest()] } else { old @moments }

  if not @latest().allows(scene) { return false }
  next = @latest().after(scene)
  if not next.is_one_to_a_place() { return false }

  @scenes.push(scene)
  @moments.push(next)
  true
}

// Twins look the same, but they can't lead a visitor astray. Going toward night, whatever a scene
// shows leaving a thing's place is that very thing, and so, going back, is whatever arrives there.
pub proof fn twins_cannot_be_confused(today: Day, stage: Size, followed: Thing, seen: Thing) {
  require stage < today.scenes.size
  claim if today.scenes[stage].move_of(seen) is some(move) {
    (move.from == today.moments[stage].place(followed)) == (seen == followed)
      and (move.to == today.moments[stage + 1].place(followed)) == (seen == followed)
  }
}
