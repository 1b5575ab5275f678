import ./definitions

fn new_survey() -> Survey {
  Survey(definitions.parse("pocket P\ninner 1\nsurrounding 2\npocket Q\ninner 2"), 10)
}

fn outline(visit: Visit) -> Text { "{visit.pocket} {visit.stay.began}..{visit.until}" }

test "a part that two pockets share counts for both" {
  var survey = new_survey(), visits = List<Visit>()
  survey.change_contact("A", 1, true)
  survey.advance_to(15, edit visits)
  survey.change_contact("A", 1, false)
  survey.change_contact("A", 2, true)
  survey.change_contact("A", 99, false)
  survey.advance_to(20, edit visits)
  survey.change_contact("A", 2, false)
  survey.advance_to(21, edit visits)
  expect visits.map(outline) == ["P 10..20", "Q 15..20"]
  expect survey.unfinished().is_empty()
}

test "a frame that isn't counted ends no visit" {
  var survey = new_survey(), visits = List<Visit>()
  survey.change_contact("A", 1, true)
  survey.advance_to(15, edit visits)
  survey.change_contact("A", 1, false)
  survey.advance_to(15, edit visits)
  expect visits.is_empty()
  expect survey.unfinished().map(outline) == ["P 10..15"]
}
