// A status is always shown by a shape and by words, as well as by a color.
import icons { Icon }
import ../rules/fitting { Scene }
import ../rules/verdict { Status }
import ../rules/wording { labels }

pub view StatusIcon(status: Status) {
  match status {
    :fine => <Icon name={icons.circle_check}/>
    :concern => <Icon name={icons.triangle_alert}/>
    :unchecked => <Icon name={icons.circle_dashed}/>
  }
}

pub view Pill(status: Status, text: Str) {
  <span class="pill" data-status={status.name}><StatusIcon status={status}/>{text}</span>
}

pub view Pills(scene: Scene) {
  <span class="pills">
    for label in labels(scene.group, scene.verdict()) {
      <Pill status={label.status} text={label.text}/>
    }
  </span>
}
