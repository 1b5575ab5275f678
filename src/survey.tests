import ./definitions

fn new_survey(grace: Grace = 0) -> Survey {
  Survey(definitions.parse("pocket P\ninner 1\nsurrounding 2\npocket Q\ninner 2"), 10, grace)
}

fn outline(visit: Visit) -> Text { "{visit.pocket} {visit.stay.began}..{visit.until}" }

test "a part that two pockets share counts for both" {
  var survey = new_survey(), visits = List<Visit>()
  survey.change_contact("A", 1, true)
  survey.advance_to(15, edit visits)
  survey.change_contact("A", 1, false)
  survey.change_contact("A", 2, true)
  survey.change_contact("A", 99, false)
  survey.advance_to(20, edit visits)
  survey.change_contact("A", 2, false)
  survey.advance_to(21, edit visits)
  expect visits.map(outline) == ["P 10..20", "Q 15..20"]
  expect survey.unfinished().is_empty()
}

test "a frame that isn't counted ends no visit" {
  var survey = new_survey(), visits = List<Visit>()
  survey.change_contact("A", 1, true)
  survey.advance_to(15, edit visits)
  survey.change_contact("A", 1, false)
  survey.advance_to(15, edit visits)
  expect visits.is_empty()
  expect survey.unfinished().map(outline) == ["P 10..15"]
}

test "pockets that were idle keep their order, and know that the first frame has passed" {
  var survey =
    Survey(definitions.parse("pocket P\ninner 1\npocket Q\ninner 2\npocket R\ninner 3"), 10, 0)
  var visits = List<Visit>()
  for (frame, is_formed) in [(15, true), (20, false)] {
    survey.advance_to(frame, edit visits)
    for part in [3, 1, 2] { survey.change_contact("A", part, is_formed) }
  }

  survey.advance_to(21, edit visits)
  expect visits.map(outline) == ["P 15..20", "Q 15..20", "R 15..20"]
  expect visits.all(visit => visit.stay.entry is :direct)
}

test "an absence ends when its time is up, though nothing happens at its pocket" {
  var survey = new_survey(grace: 3), visits = List<Visit>()
  survey.change_contact("A", 1, true)
  survey.advance_to(15, edit visits)
  survey.change_contact("A", 1, false)
  survey.advance_to(18, edit visits)
  expect visits.is_empty() and survey.unfinished().map(outline) == ["P 10..15"]
  survey.advance_to(19, edit visits)
  expect visits.map(outline) == ["P 10..15"] and survey.unfinished().is_empty()
}

test "absences that end in one quiet stretch are in order of their frames, and then of the pockets" {
  var survey =
    Survey(definitions.parse("pocket P\ninner 1\npocket Q\ninner 2\npocket R\ninner 3"), 10, 5)
  var visits = List<Visit>()
  for part in [1, 2, 3] { survey.change_contact("A", part, true) }
  survey.change_contact("B", 3, true)
  for (frame, molecule, part) in [(11, "B", 3), (12, "A", 3), (12, "A", 2), (13, "A", 1)] {
    survey.advance_to(frame, edit visits)
    survey.change_contact(molecule, part, false)
  }

  survey.advance_to(100, edit visits)
  expect visits.map(outline) == ["R 10..11", "Q 10..12", "R 10..12", "P 10..13"]
}

test "each pocket judges its own absences" {
  var survey = new_survey(grace: 2), visits = List<Visit>()
  for (frame, part, is_formed) in [(10, 2, true), (11, 1, true), (12, 2, false), (20, 2, true)] {
    survey.advance_to(frame, edit visits)
    survey.change_contact("A", part, is_formed)
  }

  survey.advance_to(21, edit visits)
  expect visits.map(outline) == ["Q 10..12"]
  expect survey.unfinished().map(outline) == ["P 11..21", "Q 20..21"]
}
