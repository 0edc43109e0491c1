// Searches for a quick crossing that leaves room for human reflexes. Nothing here has to be
// trusted, since safety.stet rehearses whatever it finds.
import ./courtyard { Courtyard }
import ./line
import ./routine
import ./safety { Checked, Plan }

// The search works in beats of a tenth of a second, and in steps of one beat's hauling.
pub const beat_ticks = 6
pub const beats = routine.round / beat_ticks
pub const step_length = beat_ticks * line.pace
pub const last_step = line.travel / step_length

// A stop counts as this many extra beats, so that a plan doesn't stutter.
const stop_cost = 6

pub fn solve(take courtyard: Courtyard) -> Checked? {
  claim if result is some(checked) { checked.courtyard == courtyard }

  plan = try search(danger_map(courtyard))
  safety.check(courtyard, plan)
}

pub fn cell(step: Int, beat: Int) -> Int { step * beats + beat.floor_mod(beats) }

// Marks each cell that's within a step and a beat of being seen.
fn danger_map(courtyard: Courtyard) -> List<Bool> {
  var danger = List.filled((last_step + 1) * beats, false)
  for step in 0..=last_step {
    for beat in 0..beats {
      if not courtyard.exposes(step * step_length, beat * beat_ticks) { continue }
      for near_step in max(step - 1, 0)..=min(step + 1, last_step) {
        for near_beat in beat - 1..=beat + 1 { danger[cell(near_step, near_beat)] = true }
      }
    }
  }

  danger
}

// `parent` is the position of the node before this one, among those that have been settled.
data Node { step: Int, beat: Int, is_hauling: Bool = false, cost: Int = 0, parent: Int? = none }

fn is_cheaper(a: Node, b: Node) -> Bool { a.cost < b.cost }

fn Node.next(self, is_hauling: Bool, parent: Int) -> Node {
  Node {
    step: if is_hauling { @step + 1 } else { @step },
    beat: (@beat + 1) % beats,
    is_hauling,
    cost: @cost + 1 + (if @is_hauling and not is_hauling { stop_cost } else { 0 }),
    parent,
  }
}

// This is Dijkstra's algorithm, which sets out from the balconies at every beat of the round.
fn search(danger: [Bool]) -> Plan? {
  var waiting = Heap.of(List.filled_by(beats, beat => Node { step: 0, beat }), is_cheaper)
  var is_settled = List.filled(2 * danger.size, false)
  var settled = List<Node>()
  while waiting.pop(is_cheaper) is some(node) {
    decreases (is_settled.count(it => not it), waiting.size)

    place = cell(node.step, node.beat)
    state = if node.is_hauling { 2 * place + 1 } else { 2 * place }
    if danger[place] or is_settled[state] { continue }
    if node.step == last_step { return retrace(settled, node) }

    for is_hauling in [true, false] {
      waiting.push(node.next(is_hauling, settled.size), is_cheaper)
    }

    is_settled[state] = true
    settled.push(node)
  }

  none
}

fn retrace(settled: [Node], last: Node) -> Plan {
  var hauls = List<Bool>(), node = last

  // A node's parent is among those that were settled before it.
  var earlier = settled[..]
  while node.parent is some(parent) {
    decreases earlier.size

    hauls.grow_by(beat_ticks, node.is_hauling)
    node = earlier[parent]
    earlier = earlier[..parent]
  }

  Plan { start: node.beat * beat_ticks, hauls: hauls.reversed() }
}
