// What the checks add up to, for the chair itself or for one piece of furniture.
import ./checks { Gauge, Outcome, Topic, check }
import ./measures { Group }
import ./seated { Seated }

pub type Status = fine | concern | unchecked

pub data Finding { key topic: Topic, outcome: Outcome? }

pub fn Finding.new(topic: Topic, seated: Seated) -> Finding {
  Finding { topic, outcome: check(topic, seated) }
}

// This is none if the check couldn't be made, or is about a part.
pub fn Finding.gauge(self) -> Gauge? {
  if @outcome is some(:measured(gauge)) { gauge } else { none }
}

pub fn Finding.amount(self) -> Int? { @gauge()?.amount }

pub fn Finding.status(self) -> Status {
  claim (result == :unchecked) == (@outcome is none)
  claim (result == :fine) == (@outcome is some(made) and made.is_fine())

  outcome = @outcome else return :unchecked
  if outcome.is_fine() { :fine } else { :concern }
}

pub fn findings(group: Group, seated: Seated) -> List<Finding> {
  claim every topic: Topic {
    result.has(Finding { topic, outcome: check(topic, seated) }) == is_listed(topic, group, seated)
  }

  claim every found in result {
    is_listed(found.topic, group, seated) and found.outcome == check(found.topic, seated)
  }

  claim result.size == Topic.all.count(topic => is_listed(topic, group, seated))

  topics = Topic.all.filter(topic => is_listed(topic, group, seated))
  topics.map(topic => Finding { topic, outcome: check(topic, seated) })
}

fn is_listed(topic: Topic, group: Group, seated: Seated) -> Bool {
  topic.group == group and topic.applies_to(seated)
}

// The two counts are kept apart, so that a concern never hides a missing measurement.
pub data Verdict { concerns: Size, unchecked: Size }

pub fn Verdict.is_clear(self) -> Bool { @concerns == 0 and @unchecked == 0 }

pub fn verdict(group: Group, seated: Seated) -> Verdict {
  claim (result.unchecked == 0) == every topic: Topic {
    if is_listed(topic, group, seated) { check(topic, seated) is not none }
  }

  claim result.is_clear() == every topic: Topic {
    if is_listed(topic, group, seated) {
      check(topic, seated) is some(outcome) and outcome.is_fine()
    }
  }

  claim result.concerns == findings(group, seated).count(it => it.status() == :concern)
  claim result.unchecked == findings(group, seated).count(it => it.status() == :unchecked)

  claim never panics
  claim result.concerns <= Topic.all.size

  found = findings(group, seated)
  proof counts_follow_the_checks(found, it => is_listed(it, group, seated), it => check(it, seated))
  Verdict {
    concerns: found.count(it => it.status() == :concern),
    unchecked: found.count(it => it.status() == :unchecked),
  }
}

// This holds whatever the checks are, which keeps their arithmetic out of the proof.
proof fn counts_follow_the_checks(
  found: [Finding],
  is_made: fn(Topic) -> Bool,
  outcome_of: fn(Topic) -> Outcome?,
) {
  require every finding in found {
    is_made(finding.topic) and finding.outcome == outcome_of(finding.topic)
  }

  require every topic: Topic {
    if is_made(topic) { found.has(Finding { topic, outcome: outcome_of(topic) }) }
  }

  spec concerns = found.count(it => it.status() == :concern)
  spec unchecked = found.count(it => it.status() == :unchecked)

  claim (unchecked == 0) == every topic: Topic {
    if is_made(topic) { outcome_of(topic) is not none }
  }

  claim (concerns == 0 and unchecked == 0) == every topic: Topic {
    if is_made(topic) { outcome_of(topic) is some(outcome) and outcome.is_fine() }
  }
}
