import ./fixtures { harbor_court, revision_of }

// Returns the rule that moved the date, and then the sentences.
fn explained(count: Str) -> List<Text> {
  court = harbor_court()
  recount = revision_of(["A,Brief,{count},,"]).recounts[0]
  var text = "{moved_by(court, recount)}\n"
  add_explanation(edit text, court, recount, "\n")
  text.lines().map(line => "{line}")
}

test "a roll past the storm pushes the days for mail into a long weekend" {
  expect explained("after-service,2026-12-22,21,mail") == [
    "Rule 6(c)",
    "Rule 6(a): 21 days after 2026-12-22 is 2027-01-12.",
    "Rule 6(c): the court is closed on 2027-01-12 (Winter storm), so that rolls forward to 2027-01-14.",
    "Rule 6(d): for delivery by mail, 3 days after 2027-01-14 is 2027-01-17.",
    "Rule 6(c): the court is closed on 2027-01-17 (weekend), so that rolls forward to 2027-01-19.",
  ]
}

test "a period that skips the storm names it" {
  expect explained("before-hearing,2027-01-20,5,hand") == [
    "Rule 7(a)",
    "Rule 7(a): 5 days before 2027-01-20, counting only open days, is 2027-01-08"
      + " (it was 2027-01-12 before the closure: Winter storm).",
  ]
}

test "so do days for delivery" {
  expect explained("before-hearing,2027-01-15,1,email") == [
    "Rule 7(e)",
    "Rule 7(a): 1 day before 2027-01-15, counting only open days, is 2027-01-14.",
    "Rule 7(e): for delivery by email, 2 days before 2027-01-14, counting only open days,"
      + " is 2027-01-08 (it was 2027-01-12 before the closure: Winter storm).",
  ]
}
