// A list of concerns or of unchecked points, on the supplier's list or in a suggestion.
import ../rules/report { OpenPoint }
import ../rules/verdict { Status }
import ./status { StatusIcon }

// A suggestion gives `are_new`, which says for each point whether to mark it as new.
pub view OpenPoints(
  heading: Str,
  status: Status,
  points: [OpenPoint],
  if_none: Str,
  are_new: [Bool] = [],
) {
  <section class="points" data-status={status.name}>
    <h3>"{heading} ({points.size})"</h3>
    if points.is_empty() { <p class="muted">{if_none}</p> }
    <ul>
      for i, point in points key i {
        <OpenPointRow status={status} point={point} is_new={are_new.get(i) == true}/>
      }
    </ul>
  </section>
}

view OpenPointRow(status: Status, point: OpenPoint, is_new: Bool) {
  <li>
    <StatusIcon status={status}/>
    <p>
      if is_new { <strong class="pill">"New"</strong> " " }
      <b>"{point.place} · {point.topic}. "</b>
      {point.text}
    </p>
  </li>
}
