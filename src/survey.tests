import ./definitions

fn new_survey() -> Survey {
  Survey(definitions.parse("pocket P\ninner 1\nsurrounding 2\npocket Q\ninner 2"), 10)
}

fn outline(visit: Visit) -> Text { "{visit.pocket} {visit.stay.began}..{visit.until}" }

test "a part that two pockets share counts for both" {
  var survey = new_survey(), visits = List<Visit>()
  survey.change_contact("A", 1, true)
  survey.advance_to(15, edit visits)
  survey.change_contact("A", 1, false)
  survey.change_contact("A", 2, true)
  survey.change_contact("A", 99, false)
  survey.advance_to(20, edit visits)
  survey.change_contact("A", 2, false)
  survey.advance_to(21, edit visits)
  expect visits.map(outline) == ["P 10..20", "Q 15..20"]
  expect survey.unfinished().is_empty()
}

test "a frame that isn't counted ends no visit" {
  var survey = new_survey(), visits = List<Visit>()
  survey.change_contact("A", 1, true)
  survey.advance_to(15, edit visits)
  survey.change_contact("A", 1, false)
  survey.advance_to(15, edit visits)
  expect visits.is_empty()
  expect survey.unfinished().map(outline) == ["P 10..15"]
}

test "pockets that were idle keep their order, and know that the first frame has passed" {
  var survey =
    Survey(definitions.parse("pocket P\ninner 1\npocket Q\ninner 2\npocket R\ninner 3"), 10)
  var visits = List<Visit>()
  for (frame, is_formed) in [(15, true), (20, false)] {
    survey.advance_to(frame, edit visits)
    for part in [3, 1, 2] { survey.change_contact("A", part, is_formed) }
  }

  survey.advance_to(21, edit visits)
  expect visits.map(outline) == ["P 15..20", "Q 15..20", "R 15..20"]
  expect visits.all(visit => visit.stay.entry is :direct)
}
