// Lays out the projects, disputes or films that run along the recording.
import ./advice { Advice }
import ./dossier { Kind }
import ./schedule { Duty }

// Puts each clock of this kind in the first lane that has room, so that none hides another.
pub fn lanes_for(advice: Advice, kind: Kind) -> List<List<Duty>> {
  var lanes: List<List<Duty>> = [[]]
  for duty in advice.duties {
    if not (duty.reason is :clock(period) and period.rule == kind.rule) { continue }
    match lanes.find_where(lane => lane.all(other => not other.span.overlaps(duty.span))) {
      some(index) => lanes[index].push(duty)
      none => lanes.push([duty])
    }
  }

  lanes
}
