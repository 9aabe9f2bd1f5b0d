// A status is always shown by a shape and by words, as well as by a color.
import icons { Icon }
import ../rules/fitting { Scene }
import ../rules/report { OpenPoint }
import ../rules/verdict { Status }
import ../rules/wording { labels }

pub view StatusIcon(status: Status) {
  match status {
    :fine => <Icon name={icons.circle_check}/>
    :concern => <Icon name={icons.triangle_alert}/>
    :unchecked => <Icon name={icons.circle_dashed}/>
  }
}

pub view Pill(status: Status, text: Str) {
  <span class="pill" data-status={status.name}><StatusIcon status={status}/>{text}</span>
}

pub view Pills(scene: Scene) {
  <span class="pills">
    for label in labels(scene.group, scene.verdict()) {
      <Pill status={label.status} text={label.text}/>
    }
  </span>
}

// One row of a list of open points.
pub view Point(status: Status, point: OpenPoint, is_new: Bool = false) {
  <li>
    <StatusIcon status={status}/>
    <p>
      if is_new { <strong class="pill">"New"</strong> " " }
      <b>"{point.place} · {point.topic}. "</b>
      {point.text}
    </p>
  </li>
}
