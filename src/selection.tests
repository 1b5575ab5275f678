test "a kind is followed by digits, or by nothing" {
  expect Selection(["NA"]).chooses(each("NA", "NA7", "NA0123456789", "NA99999999999999999999"))
}

test "any other name is of another kind" {
  name = each("N", "NAD1", "NA12B", "NA1B2", "na3", "XNA4", "NA-1", "NA+1", "NA/", "NA:", "NA٣")
  expect not Selection(["NA"]).chooses(name)
}

test "a kind can end in digits, or be nothing else" {
  expect Selection(["SO4"]).chooses(each("SO4", "SO412"))
  expect not Selection(["SO4"]).chooses(each("SO", "SO3", "SO14"))
  expect Selection(["BEN1"]).chooses("BEN10")
  expect Selection(["4"]).chooses("42")
}

test "a molecule can be of any of the kinds" {
  expect Selection(["NA", "NAD", "αKG"]).chooses(each("NA1", "NAD1", "αKG1"))
  expect not Selection(["NA", "NAD", "αKG"]).chooses(each("NADH1", "βKG1"))
}

test "with no kinds, every molecule is chosen" (molecule: Text) {
  expect Selection([]).chooses(molecule)
}

test "each kind is kept once, in the order first given" {
  expect Selection(["NA", "BEN", "NA", "na", "BEN"]).kinds == ["NA", "BEN", "na"]
}

test "just the kinds that are still unseen get a warning, in the order first given" {
  var chosen = Selection(["K", "NA1", "BEN", "NA"])
  chosen.mark_seen("NA12")
  expect chosen.warnings()
    == ["no molecule of kind K visited a pocket", "no molecule of kind BEN visited a pocket"]
}
