// Lemmas that tie single concerns, which the options' numbers go by, to the totals that a
// suggestion's search compares.
import ../chair { Chair }
import ../checks { Topic, check }
import ../effect { arises, clears }
import ../fitting { Scene, concerns_with }
import ../measures { Group }
import ../seated { Seated }
import ../verdict { Finding, findings, verdict }

// A chair that clears a concern and adds none has fewer in all, and no more in any scene.
pub proof fn clearing_leaves_fewer(from: Chair, to: Chair, scenes: [Scene]) {
  require every scene in scenes {
    every topic: Topic { not arises(scene, topic, from, to) }
  }

  require any scene in scenes {
    any topic: Topic { clears(scene, topic, from, to) }
  }

  claim concerns_with(to, scenes) < concerns_with(from, scenes)
  claim every scene in scenes { concerns_at(scene, to) <= concerns_at(scene, from) }

  prove every scene in scenes { concerns_at(scene, to) <= concerns_at(scene, from) } by {
    in_one_scene(from, to, scene)
  }

  prove every scene in scenes {
    every topic: Topic {
      if clears(scene, topic, from, to) { concerns_at(scene, to) < concerns_at(scene, from) }
    }
  } by {
    in_one_scene(from, to, scene)
  }

  smaller_sum(scenes, it => concerns_at(it, to), it => concerns_at(it, from))
}

pub spec fn concerns_at(scene: Scene, chair: Chair) -> Int {
  verdict(scene.group, Seated { ..scene.seated, chair }).concerns
}

proof fn in_one_scene(from: Chair, to: Chair, scene: Scene) {
  require every topic: Topic { not arises(scene, topic, from, to) }
  claim concerns_at(scene, to) <= concerns_at(scene, from)
  claim every topic: Topic {
    if clears(scene, topic, from, to) { concerns_at(scene, to) < concerns_at(scene, from) }
  }

  clearing_lowers_the_count(scene.group, scene.seated.in_chair(from), scene.seated.in_chair(to))
}

// Where no concern is added, their count can't rise, and it falls if one is cleared.
pub proof fn clearing_lowers_the_count(group: Group, from: Seated, to: Seated) {
  require every topic: Topic {
    if has_concern(topic, group, to) { has_concern(topic, group, from) }
  }

  claim verdict(group, to).concerns <= verdict(group, from).concerns
  claim every topic: Topic {
    if has_concern(topic, group, from) and not has_concern(topic, group, to) {
      verdict(group, to).concerns < verdict(group, from).concerns
    }
  }

  // Each count is a sum over the same topics, so the two can be compared term by term.
  counted_by_topic(group, from)
  counted_by_topic(group, to)
  smaller_sum(
    Topic.all,
    it => Int(has_concern(it, group, to)),
    it => Int(has_concern(it, group, from)),
  )
}

spec fn is_made(topic: Topic, group: Group, seated: Seated) -> Bool {
  topic.group == group and topic.applies_to(seated)
}

spec fn finding(topic: Topic, seated: Seated) -> Finding {
  Finding { topic, outcome: check(topic, seated) }
}

spec fn has_concern(topic: Topic, group: Group, seated: Seated) -> Bool {
  is_made(topic, group, seated) and finding(topic, seated).status() == :concern
}

proof fn counted_by_topic(group: Group, seated: Seated) {
  claim verdict(group, seated).concerns == Topic.all.sum(it => Int(has_concern(it, group, seated)))

  spec made = Topic.all.filter(it => is_made(it, group, seated))
  prove findings(group, seated) == made.map(it => finding(it, seated)) by { unfold findings }
  counted_after_filtering(
    Topic.all,
    it => is_made(it, group, seated),
    it => finding(it, seated),
    it => it.status() == :concern,
  )
}

// The rest hold whatever the checks are, which keeps their arithmetic out of the proofs.
proof fn counted_after_filtering(
  topics: [Topic],
  keep: fn(Topic) -> Bool,
  find: fn(Topic) -> Finding,
  passes: fn(Finding) -> Bool,
) {
  claim topics.filter(keep).map(find).count(passes)
    == topics.sum(it => Int(keep(it) and passes(find(it))))

  // As a sum, the count can go through the filter.
  count_as_sum(topics.filter(keep), find, passes)
  filter_sum(topics, keep, it => Int(passes(find(it))))
  sum_same(
    topics,
    it => if keep(it) { Int(passes(find(it))) } else { 0 },
    it => Int(keep(it) and passes(find(it))),
  )
}

proof fn count_as_sum(topics: [Topic], find: fn(Topic) -> Finding, passes: fn(Finding) -> Bool) {
  claim topics.map(find).count(passes) == topics.sum(it => Int(passes(find(it))))
}

proof fn smaller_sum<T: Exact>(items: [T], less: fn(T) -> Int, more: fn(T) -> Int) {
  require every item in items { less(item) <= more(item) }
  claim items.sum(less) <= items.sum(more)
  claim if any item in items { less(item) < more(item) } { items.sum(less) < items.sum(more) }
}

pub proof fn smaller_count<T: Exact>(items: [T], strict: fn(T) -> Bool, loose: fn(T) -> Bool) {
  require every item in items {
    if strict(item) { loose(item) }
  }

  claim items.count(strict) <= items.count(loose)
}
