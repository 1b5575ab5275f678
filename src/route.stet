// The way that a molecule took between the outside and a pocket's inner contacts.

// The surrounding parts that a molecule holds in one frame, by name, as in "57+north".
pub type Gates = Text

pub type Route =
  | unknown  // It was before the run's first frame.
  | direct   // No frame shows the molecule on its way.
  | through(first: Gates, last: Gates)

// Only the two ends are kept, so that wandering in between doesn't make every route unique.
pub fn Route.extended(self, gates: Gates) -> Route {
  match self {
    :unknown | :direct => :through(first: gates, last: gates)
    :through(first, _) => :through(first: first, last: gates)
  }
}

// Routes with the same label are one group. A gate's name can't have parentheses.
pub fn Route.label(self) -> Text {
  match self {
    :unknown => "(unknown)"
    :direct => "(direct)"
    :through(first, last) => if first == last { first } else { "{first} > {last}" }
  }
}

test "a route is named by its two ends" {
  expect Route.direct.label() == "(direct)"
  expect Route.direct.extended("7").label() == "7"
  expect Route.direct.extended("7").extended("8").extended("8+9").label() == "7 > 8+9"
  expect Route.direct.extended("7").extended("8").extended("7").label() == "7"
}
