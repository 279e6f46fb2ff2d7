// The family tree of ranges, which are named r1, r2 and so on in the order of their births.
import ./audit { Holding }
import ./cluster { Entry }
import ./node { Summary }
import ./range { RangeId, first_id }

// A line of descent goes on in a tree of its own below this depth. Rows that are added in key order
// make a very deep tree, which would otherwise be mostly indentation.
const max_depth = 12

data Member { number: Int, description: Text = "", halves: (RangeId, RangeId)? = none }

data Root { heading: Text, id: RangeId }

pub type Family {
  members: Map<RangeId, Member> = Map(),
  merges: List<Root> = [],  // A merged range has two parents, so it starts a tree of its own.
}

pub fn Family.new(history: [Entry], survivors: [Holding]) -> Family {
  var family = Family {}
  family.add(first_id)
  for entry in history {
    place = "on n{entry.node} at {entry.time} ms"
    match entry.incident {
      :did(:split(parent, left, right)) => {
        family.add(left.id)
        family.add(right.id)
        family.describe(parent, "split {place}")
        family.member(parent.id).halves = (left.id, right.id)
      }
      :did(:merge(left, right, merged)) => {
        family.add(merged.id)
        fate = "merged into {family.name(merged.id)} {place}"
        family.describe(left, fate)
        family.describe(right, fate)
        heading = "{family.name(left.id)} + {family.name(right.id)} = "
        family.merges.push(Root { heading, id: merged.id })
      }
      :did(:move(_, _) | :service(_)) | :crashed(_, _) | :restarted => {}
    }
  }

  for holding in survivors { family.describe(holding.range, "lives on n{holding.node}") }
  family
}

fn Family.add(edit self, id: RangeId) { @members[id] = Member { number: @members.size + 1 } }

fn Family.member(self, id: RangeId) -> edit Member {
  @members.get(id) else panic("a range's birth comes first in the history")
}

pub fn Family.name(self, id: RangeId) -> Text { "r{@member(id).number}" }

// Describes a range as it was last seen.
fn Family.describe(edit self, last: Summary, fate: Str) {
  description = "{@name(last.id)} {last.span} {last.bytes.with_noun("byte", "bytes")}, {fate}"
  @member(last.id).description = description
}

pub fn Family.draw(self) -> List<Text> {
  var roots: List<Root> = [Root { heading: "", id: first_id }]
  roots.extend(@merges)

  var lines = List<Text>(), drawn = 0
  while drawn < roots.size {
    root = roots[drawn]
    @draw_branch(root.id, root.heading, indent: "", depth: 0, lines: edit lines, roots: edit roots)
    drawn += 1
  }

  lines
}

fn Family.draw_branch(
  self,
  id: RangeId,
  heading: Str,
  indent: Str,
  depth: Int,
  edit lines: List<Text>,
  edit roots: List<Root>,
) {
  member = @member(id)
  if depth == max_depth and member.halves is not none {
    lines.push("{heading}{@name(id)} is continued below")
    roots.push(Root { heading: "", id })
    return
  }

  lines.push("{heading}{member.description}")
  (left, right) = member.halves else return
  @draw_branch(left, "{indent}├─ ", "{indent}│  ", depth + 1, edit lines, edit roots)
  @draw_branch(right, "{indent}└─ ", "{indent}   ", depth + 1, edit lines, edit roots)
}
