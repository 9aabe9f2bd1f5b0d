import ./example { example }
import ./fitting { Fitting }
import ./helpers { resized }
import ./report { Report }
import ./seated { Mobility }

test "the concerns that are foreseen are those that the supplier's list would have" (
  from: Chair,
  to: Chair,
  mobility: Mobility,
  seed: u32,
) {
  fitting = resized(Fitting { ..example(), chair: from, mobility }, seed)
  (now, then) = (Report(fitting).concerns, Report(Fitting { ..fitting, chair: to }).concerns)
  foreseen = fitting.scenes().flat_map(scene => foresee(to, scene))
  expect foreseen.map(it => copy it.point) == then
  for concern in foreseen {
    was_listed = now.any(it => it.place == concern.point.place and it.topic == concern.point.topic)
    expect concern.is_new == not was_listed
  }

  added = foreseen.count(it => it.is_new)
  expect effect_of(to, fitting.scenes()) == Effect { added, removed: now.size + added - then.size }
}
