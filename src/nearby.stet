// Uses the accesses around one to choose among its readings.
//
// Two readings through one base conflict if they use different members of the same union, or put
// the base in different surroundings. A neighbor counts against a reading if all of its own likely
// readings conflict with it. Those come from its width and type alone, so no guess rests on a
// guess.
import ./accesses { Access, Base }
import ./layout { Layout, MemberId, TypeId }
import ./ranking { Candidate }
import ./readings { Reading, Step }

// Something that a reading assumes is around the base. A list of these goes from the inside out, so
// two lists can both be true only if one starts with the other.
type Layer = array | earlier_elements | member(MemberId) | record(TypeId)

// What one access says about its base.
pub type Witness {
  line: Int,
  base: Base,

  // For each likely list of layers, a tree of the likely paths, as far as their last union member.
  // A tree lets a reading be compared with all of them in one walk.
  roots: Map<List<Layer>, NodeId> = Map(),
  nodes: List<Node> = [],
  edges: Map<(NodeId, Step), NodeId> = Map(),
  inner_layers: Set<List<Layer>> = Set(),  // The shorter lists that those start with
}

type NodeId = index of Witness.nodes
data Node { branches: Int = 0, is_end: Bool = false }

// Returns none if the access can't count against anything.
pub fn witness(layout: Layout, access: Access, candidates: [Candidate]) -> Witness? {
  has_right_kind = candidates.any(each => each.score.fit is :exact and not each.score.is_other_kind)
  var found = Witness { line: access.line, base: access.base }
  for each in candidates {
    if each.score.fit is not :exact or (has_right_kind and each.score.is_other_kind) { continue }
    layers = layers_of(layout, access.base, each.reading)
    steps = each.reading.steps
    last_choice = steps.find_last_where(step => is_union_member(layout, step))
    if layers.is_empty() and last_choice is none { return none }
    found.add_path(layers, steps[..(last_choice else -1) + 1])
  }

  if found.roots.is_empty() { none } else { found }
}

fn Witness.add_path(edit self, layers: [Layer], steps: [Step]) {
  var node = @roots.get(layers) else @add_root(layers)
  for step in steps { node = @edges.get((node, step)) else @add_branch(node, step) }

  @nodes[node].is_end = true
}

fn Witness.add_root(edit self, layers: [Layer]) -> NodeId {
  for size in 0..layers.size { @inner_layers.add(layers[..size]) }
  root = @add_node()
  @roots[layers] = root
  root
}

fn Witness.add_branch(edit self, parent: NodeId, step: Step) -> NodeId {
  child = @add_node()
  @nodes[parent].branches += 1
  @edges[(parent, step)] = child
  child
}

fn Witness.add_node(edit self) -> NodeId {
  @nodes.push(Node {})
  NodeId.at(@nodes, @nodes.size - 1)
}

// Scores the candidates of the access at `at` by the witnesses up to `distance` away on each side.
pub fn weigh(
  layout: Layout,
  base: Base,
  edit candidates: [Candidate],
  witnesses: [Witness?],
  at: Size,
  distance: Size,
) {
  // Neighbors can't change a reading, or any other part of its score.
  claim every i, was in old candidates {
    candidates[i].reading == was.reading
      and candidates[i].score
        == ranking.Score { ..was.score, conflict: candidates[i].score.conflict }
  }

  if candidates.size < 2 { return }
  layers = candidates.map(each => layers_of(layout, base, each.reading))
  var is_allowed = List.filled(candidates.size, false)
  for position in max(at - distance, 0)..min(at + distance + 1, witnesses.size) {
    neighbor = witnesses[position] else continue
    if position == at or neighbor.base != base { continue }
    for i, each in candidates {
      is_allowed[i] = neighbor.allows(layout, layers[i], each.reading.steps)
    }

    // A neighbor that can't tell the readings apart isn't a reason for any of them.
    if not (is_allowed.has(true) and is_allowed.has(false)) { continue }
    for i in 0..candidates.size {
      edit each = candidates[i]
      if is_allowed[i] {
        each.fitting_lines.push(neighbor.line)
      } else {
        each.conflicting_lines.push(neighbor.line)
        each.score.conflict += distance + 1 - (position - at).abs()
      }
    }
  }
}

fn Witness.allows(self, layout: Layout, layers: [Layer], steps: [Step]) -> Bool {
  // Readings with different layers are of different fields, so they don't share a union.
  if @inner_layers.has(layers) { return true }
  for size in 0..layers.size {
    if @roots.has(layers[..size]) { return true }
  }

  // A likely path allows this one unless they reach the very same union, and part there.
  var node = @roots.get(layers) else return false
  for step in steps {
    if @nodes[node].is_end { return true }
    next = @edges.get((node, step))
    parts_here = next is none or @nodes[node].branches > 1
    if parts_here and not is_union_member(layout, step) { return true }
    node = next else return false
  }

  true
}

fn is_union_member(layout: Layout, step: Step) -> Bool {
  step is :member(id)
    and layout.types[layout.members[id].owner].shape is :record(record)
    and record.is_union
}

fn layers_of(layout: Layout, base: Base, reading: Reading) -> List<Layer> {
  if layout.is_void(base.pointee) { return [:record(reading.root())] }
  innermost = reading.way_out.first() else {
    index = reading.pointer_index().fixed() else return [:array]
    return if index == 0 { [] } else if index > 0 { [:array] } else { [:array, :earlier_elements] }
  }

  // If the base is the start of an array in the record, p[i] is still a fair reading of others.
  var layers = List<Layer>()
  if layout.members[innermost].type_id != base.pointee { layers.push(:array) }
  for id in reading.way_out { layers.push(:member(id)) }
  layers
}
