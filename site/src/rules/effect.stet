// What another chair would do to the concerns. A concern is one check in one scene.
import ./chair { Chair }
import ./checks { Topic, check }
import ./choices { Choice }
import ./fitting { Scene }
import ./report { OpenPoint }
import ./seated { Seated }
import ./verdict { Finding, findings }

// The two counts are kept apart, so that a concern that goes never hides one that comes.
pub data Effect { added: Int, removed: Int }

pub fn effect_of(chair: Chair, scenes: [Scene]) -> Effect {
  claim result.added
    == scenes.sum(scene => Topic.all.count(it => arises(scene, it, scene.seated.chair, chair)))
  claim result.removed
    == scenes.sum(scene => Topic.all.count(it => clears(scene, it, scene.seated.chair, chair)))

  // A chair that would add a concern always shows that it would, whatever else it removes.
  claim every scene in scenes {
    every topic: Topic {
      if arises(scene, topic, scene.seated.chair, chair) { result.added > 0 }
    }
  }

  Effect {
    added: scenes.sum(scene => count_arising(scene, scene.seated.chair, chair)),
    removed: scenes.sum(scene => count_cleared(scene, scene.seated.chair, chair)),
  }
}

fn count_arising(scene: Scene, from: Chair, to: Chair) -> Int {
  claim result >= 0
  claim every topic: Topic {
    if arises(scene, topic, from, to) { result > 0 }
  }

  Topic.all.count(it => arises(scene, it, from, to))
}

fn count_cleared(scene: Scene, from: Chair, to: Chair) -> Int {
  Topic.all.count(it => clears(scene, it, from, to))
}

// Whether the check is a concern in this scene with the chair `to`, and isn't with `from`.
pub fn arises(scene: Scene, topic: Topic, from: Chair, to: Chair) -> Bool {
  claim result == (lists_concern(scene, topic, to) and not lists_concern(scene, topic, from))

  is_concern(scene, topic, to) and not is_concern(scene, topic, from)
}

// Whether the check is a concern in this scene with the chair `from`, and isn't with `to`.
pub fn clears(scene: Scene, topic: Topic, from: Chair, to: Chair) -> Bool {
  claim result == (lists_concern(scene, topic, from) and not lists_concern(scene, topic, to))

  is_concern(scene, topic, from) and not is_concern(scene, topic, to)
}

spec fn lists_concern(scene: Scene, topic: Topic, chair: Chair) -> Bool {
  findings(scene.group, Seated { ..scene.seated, chair })
    .any(it => it.topic == topic and it.status() == :concern)
}

fn is_concern(scene: Scene, topic: Topic, chair: Chair) -> Bool {
  claim result == lists_concern(scene, topic, chair)

  if topic.group != scene.group { return false }
  seated = scene.seated.in_chair(chair)
  topic.applies_to(seated) and Finding { topic, outcome: check(topic, seated) }.status() == :concern
}

// A concern that another chair would have, as the supplier's list would give it.
pub data Foreseen { point: OpenPoint, is_new: Bool }

pub fn foresee(chair: Chair, scene: Scene) -> List<Foreseen> {
  claim result.size == scene.in_chair(chair).verdict().concerns
  claim every finding in scene.in_chair(chair).findings() {
    if finding.status() == :concern {
      result.has(Foreseen {
        point: OpenPoint(scene.in_chair(chair), finding),
        is_new: not is_concern(scene, finding.topic, scene.seated.chair),
      })
    }
  }

  then = scene.in_chair(chair)
  then.findings().filter(it => it.status() == :concern).map(finding => Foreseen {
    point: OpenPoint(then, finding),
    is_new: not is_concern(scene, finding.topic, scene.seated.chair),
  })
}

// Whether the sitter is known to be too heavy for this cushion, or for the frame of this seat.
pub fn is_overloaded(choice: Choice, seated: Seated) -> Bool {
  claim result
    == (seated.readings.get(:weight) is some(weight) and match choice {
      :cushion(cushion) => weight > cushion.rated_load
      :seat_width(width) => weight > if width >= 500 { 160 } else { 125 }
      else => false
    })

  topic: Topic = match choice {
    :cushion(_) => :cushion_load
    :seat_width(_) => :frame_load
    else => return false
  }

  check(topic, seated.in_chair(choice.applied_to(seated.chair))) is some(load)
    and not load.is_fine()
}
