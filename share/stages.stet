// How far a turn or a join has got, as the desk shows it. `tone` is its badge's class.
import ./joins { Join }

pub table Stage | label: Str  | tone: Literal {
  awaited       | "Awaited"   | ""
  sent_back     | "Sent back" | "warning"
  filed         | "Filed"     | "filed"
  approved      | "Approved"  | "success"
  stitched      | "Stitched"  | "stitched"
}

pub table JoinStage | label: Str | tone: Literal {
  waiting           | "Waiting"  | ""
  agreed            | "Agreed"   | "success"
  settled           | "Settled"  | "success"
  disputed          | "Disputed" | "danger"
}

pub fn of_join(join: Join?) -> JoinStage {
  match join {
    none => :waiting
    some(:agreed(_)) => :agreed
    some(:settled(_)) => :settled
    some(:disputed(_)) => :disputed
  }
}
