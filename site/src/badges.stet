// The labels that say how far a sitting, a turn or a join has got.
import time { Date }
import ../../share/stages { JoinStage, Stage }

pub view SittingStatus(is_closed: Bool) {
  <span class="status" class.success={not is_closed}>
    if is_closed { "Complete" } else { "In progress" }
  </span>
}

pub view StageBadge(stage: Stage) { <span class="badge {stage.tone}">{stage.label}</span> }

// This is a link to the join, once there's one to see.
pub view JoinBadge(day: Date, number: Int, stage: JoinStage) {
  if stage is :waiting {
    <span class="muted">{stage.label}</span>
  } else {
    <a class="badge {stage.tone}" href="/desk/{day}/joins/{number}">{stage.label}</a>
  }
}
