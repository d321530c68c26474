// Who can be followed through the scenes on show, and which of those have them. Nothing here can
// see a question, so nothing here can give one away.
import ./scene { Place, Scene }

const lineup: List<Place> = [
  :held(:baker),
  :held(:drummer),
  :held(:farmer),
  :held(:fisher),
  :held(:florist),
  :held(:fowler),
  :held(:logger),
  :held(:miller),
  :held(:potter),
  :held(:roofer),
  :held(:sweep),
  :held(:weaver),
  :resting(:barrow),
  :resting(:cart),
  :resting(:donkey),
]

pub spec fn is_listed(scenes: [Scene], who: Place) -> Bool {
  not who.is_fixed() and any shown in scenes { shown.has(who) }
}

// Returns the entries of the who's who, in order.
pub fn of(scenes: [Scene]) -> List<Place> {
  claim every who: Place { result.has(who) == is_listed(scenes, who) }

  lineup.filter(who => scenes.any(shown => shown.has(who)))
}

// Returns the entry that's this many further on, wrapping round.
pub fn entry_after(scenes: [Scene], who: Place, steps: Int) -> Place {
  claim is_listed(scenes, result)

  entries = of(scenes)
  at = entries.find(who) else panic("only an entry can be selected")
  entries[(at + steps).floor_mod(entries.size)]
}

// Returns whoever stands furthest right in a scene, not counting a fixed place such as the well.
pub fn rightmost_in(shown: Scene) -> Place {
  claim shown.has(result) and not result.is_fixed()

  (left, right) = shown.places()
  if right is some(who) and lineup.has(who) { return who }
  if lineup.has(left) { left } else { panic("a fixed place is never pictured alone") }
}

// Returns the stage of each scene that shows someone, from dawn to night.
pub fn sightings(scenes: [Scene], who: Place) -> List<Size> {
  claim result.size == scenes.count(shown => shown.has(who))
  claim every stage in result { stage < scenes.size and scenes[stage].has(who) }
  claim every stage, shown in scenes { not shown.has(who) or result.has(stage) }
  claim every i in 0..result.size {
    every j in 0..i { result[j] < result[i] }
  }

  var found = List<Size>()
  for stage, shown in scenes {
    if shown.has(who) { found.push(stage) }
  }

  found
}

// Toward dawn, or toward night.
pub type Direction = Int where it == -1 or it == 1

// Returns the nearest scene on one side of a stage that shows someone.
pub fn nearest_sighting(scenes: [Scene], who: Place, stage: Int, direction: Direction) -> Size? {
  stages = sightings(scenes, who)
  if direction < 0 {
    stages.last_where(seen => seen < stage)
  } else {
    stages.first_where(seen => seen > stage)
  }
}
