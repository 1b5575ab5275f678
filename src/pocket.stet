// A pocket's parts, and where a molecule is when it holds some of them.
import ./track { Place }

// The number of a part of the protein, such as a residue. Structure files allow negative ones.
pub type Part = Int

// A surrounding part holds the position of its gate in the pocket's `gates`.
pub type Role = inner | surrounding(Size)

// A gate is one or more surrounding parts that routes call by one name.
pub data Pocket { name: Text, roles: Map<Part, Role> = Map(), gates: List<Text> = [] }

pub spec fn Pocket.has_inner(self, held: [Part]) -> Bool {
  any part in held { @roles.get(part) == :inner }
}

pub spec fn Pocket.has_any(self, held: [Part]) -> Bool {
  any part in held { @roles.has(part) }
}

// Takes all the parts that a molecule holds in one frame.
pub fn Pocket.place(self, held: [Part]) -> Place {
  claim (result is :inner) == @has_inner(held)
  claim (result is :outside) == not @has_any(held)

  if held.any(part => @roles.get(part) is some(:inner)) { return :inner }
  if not held.any(part => @roles.has(part)) { return :outside }
  :surrounding(@gate_names(held))
}

// The names are in the pocket's own order, so the order of the contacts makes no difference.
fn Pocket.gate_names(self, held: [Part]) -> Text {
  var positions = List<Size>()
  for part in held {
    if @roles.get(part) is some(:surrounding(position)) { positions.push_unique(position) }
  }

  positions.sort()
  positions.map(position => @gates[position][..]).join("+")
}

test "a place follows from the parts that are held" {
  pocket = Pocket {
    name: "P",
    roles: Map.of_pairs([
      (1, Role.inner),
      (7, Role.surrounding(0)),
      (8, Role.surrounding(1)),
      (9, Role.surrounding(1)),
    ]),
    gates: ["7", "north"],
  }

  expect pocket.place([]) == :outside
  expect pocket.place([50]) == :outside
  expect pocket.place([7, 1]) == :inner
  expect pocket.place([9, 50, 7, 8]) == :surrounding("7+north")
}
