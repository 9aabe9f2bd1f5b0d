// What may be offered in place of the chair that they have now.
import ../chair { Chair }
import ../checks { Topic, check }
import ../fitting { Scene, concerns_with }
import ../seated { Seated }
import ../verdict { Finding, verdict }

pub fn may_offer(chair: Chair, now: Seated, scenes: [Scene]) -> Bool {
  claim never panics

  chair == now.chair
    or (chair.cushion == now.chair.cushion
      and not sits_worse(chair, now)
      and concerns_with(chair, scenes) < concerns_with(now.chair, scenes)
      and (not scenes.any(it => gives_up(chair, now, it))
        or seating_concerns(chair, now) < seating_concerns(now.chair, now)))
}

// Whether the scene is a place that has no concern now, and would have one with this chair.
pub fn gives_up(chair: Chair, now: Seated, scene: Scene) -> Bool {
  claim never panics

  scene.group != :body
    and scene.in_chair(chair).verdict().concerns > 0
    and scene.in_chair(now.chair).verdict().concerns == 0
}

pub fn seating_concerns(chair: Chair, now: Seated) -> Int {
  claim result == verdict(:body, Seated { ..now, chair }).concerns

  verdict(:body, now.in_chair(chair)).concerns
}

pub fn sits_worse(chair: Chair, now: Seated) -> Bool {
  claim result == any topic: Topic {
    topic.group == :body and misfit(topic, Seated { ..now, chair }) > misfit(topic, now)
  }

  then = now.in_chair(chair)
  Topic.all.any(topic => topic.group == :body and misfit(topic, then) > misfit(topic, now))
}

// How far a check is outside its limits. A missing part counts as 1.
pub fn misfit(topic: Topic, seated: Seated) -> Int {
  spec status = Finding { topic, outcome: check(topic, seated) }.status()
  claim result >= 0 and (result > 0) == (topic.applies_to(seated) and status == :concern)
  claim if result > 0 and check(topic, seated) is some(:measured(gauge)) {
    gauge.least == gauge.amount + result or gauge.most == gauge.amount - result
  }

  claim never panics

  if not topic.applies_to(seated) { return 0 }
  match check(topic, seated) {
    some(:measured(gauge)) => gauge.excess().abs()
    some(:lacks_part) => 1
    some(:has_part) | none => 0
  }
}
