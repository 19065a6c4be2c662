// Lays out the projects, disputes or films that run along the recording.
import ./advice { Advice }
import ./dossier { Kind }
import ./schedule { Duty }

// Puts each duty of this kind in the first lane that has room, so that none hides another.
pub fn lanes_for(advice: Advice, kind: Kind) -> List<List<Duty>> {
  var lanes: List<List<Duty>> = [[]]
  for duty in advice.duties {
    // A film that keeps its source has more duties on the same footage, and needs only one bar.
    if duty.period.rule != kind.rule or duty.period.is_for_source() { continue }
    match lanes.find_where(lane => lane.all(other => not other.span.overlaps(duty.span))) {
      some(index) => lanes[index].push(duty)
      none => lanes.push([duty])
    }
  }

  lanes
}
