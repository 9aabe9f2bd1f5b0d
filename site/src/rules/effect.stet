// What another chair would do to the concerns. A concern is one check in one scene.
import ./chair { Chair }
import ./checks { Topic }
import ./fitting { Scene, concerns_with, total }
import ./seated { Seated }
import ./verdict { findings }

// The two counts are kept apart, so that a concern that goes never hides one that comes.
pub data Effect { added: Int, removed: Int }

// Whether the scene would list this check as a concern, with this chair.
spec fn lists_concern(scene: Scene, chair: Chair, topic: Topic) -> Bool {
  findings(scene.group, Seated { ..scene.seated, chair })
    .any(it => it.topic == topic and it.status() == :concern)
}

// Whether the check is a concern with the chair `to`, and isn't with the chair `from`.
spec fn arises(scene: Scene, topic: Topic, from: Chair, to: Chair) -> Bool {
  lists_concern(scene, to, topic) and not lists_concern(scene, from, topic)
}

pub fn effect_of(chair: Chair, scenes: [Scene]) -> Effect {
  claim result.added
    == scenes.sum(scene => Topic.all.count(it => arises(scene, it, scene.seated.chair, chair)))
  claim result.removed
    == scenes.sum(scene => Topic.all.count(it => arises(scene, it, chair, scene.seated.chair)))

  // A chair that would add a concern always shows that it would, whatever else it removes.
  claim every scene in scenes {
    every topic: Topic {
      if arises(scene, topic, scene.seated.chair, chair) { result.added > 0 }
    }
  }

  change = concerns_with(chair, scenes) - total(scenes).concerns
  Effect { added: max(change, 0), removed: max(-change, 0) }
}
