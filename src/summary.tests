import ./route { Route }
import ./track { Frame, Stay }
import ./visit { Ending }

fn by(gate: Str) -> Route { :through(first: gate, last: gate) }

fn visit_of(molecule: Str, began: Frame, until: Frame, entry: Route, ending: Ending) -> Visit {
  Visit {
    pocket: "P",
    molecule,
    stay: Stay { began, last_reached: began, entry, rattles: 1 },
    until,
    ending,
  }
}

test "a pocket that nothing visited" { expect Summary(10, grace: 0).text() == "no visits\n" }

test "visits that weren't seen whole are kept apart, and rare routes are added up" {
  var summary = Summary(2, grace: 0)
  summary.add(visit_of("A", 0, 5, :unknown, :departed(exit: by("8"), displaced_by: none)))
  summary.add(visit_of("A", 10, 20, by("7"), :departed(exit: by("7"), displaced_by: none)))
  summary.add(visit_of("B", 20, 23, by("7"), :departed(exit: by("8"), displaced_by: none)))
  summary.add(visit_of("C", 30, 99, by("9"), :unfinished))
  expect summary.text() == """
    4 visits, 3 departed, 1 unfinished

      Stay, in frames        visits  shortest  median  mean  longest  rattles
      whole visits                2         3     6.5   6.5       10        2
      inside from the start       1         5     5.0   5.0        5        1
      unfinished                  1        69    69.0  69.0       69        1

      Route in       visits
      7                   2
      (unknown)           1
      1 other route       1

      Route out  visits
      8               2
      7               1

      Unfinished  began  frames so far
      C              30             69

    """
}

test "the first displacements are listed, and the rest are counted" {
  var summary = Summary(2, grace: 0)
  for frame in 1..=5 {
    summary.add(
      visit_of("A{frame}", 0, frame, :direct, :departed(exit: :direct, displaced_by: "B"))
    )
  }

  expect summary.text().ends_with("""

      Displacement    frame
      B displaced A1      1
      B displaced A2      2
      and 3 more

    """)
}
