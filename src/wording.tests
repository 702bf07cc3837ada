import ./calendar { Day }
import ./fixtures { closures_csv, docket_of, harbor_court, january, revision_of }
import ./revision { Revision }

// Dates are spelled out in advance for this many days around today.
const docket_size = 30

// Returns the rule that moved the date, and then the sentences.
fn explained(count: Str, closures: Str = closures_csv, today: Day = january(14)) -> List<Text> {
  court = harbor_court(closures, today)
  Revision { recounts, dates } = revision_of(["A,Brief,{count},,"], court)
  change = ListedChange {
    case: first_id,
    filing: first_id,
    line: 2,
    dates: dates[0],
    recount: recounts[0],
  }

  docket = docket_of(["A,Hearing,,,,,2027-01-20,\n".repeat(docket_size)])
  wording = Wording(court, docket)
  var out = concat([wording.moved_by(change), "\n"])
  wording.add_explanation(edit out, change, "\n")
  out.utf8_lossy().lines().map(line => "{line}")
}

test "a roll past the storm pushes the days for mail into a long weekend" {
  expect explained("after-service,2026-12-22,21,mail") == [
    "Rule 6(c)",
    "Rule 6(a): 21 days after 2026-12-22 is 2027-01-12.",
    "Rule 6(c): the court is closed on 2027-01-12 (Winter storm), so that rolls forward to 2027-01-14.",
    "Rule 6(d): for delivery by mail, 3 days after 2027-01-14 is 2027-01-17.",
    "Rule 6(c): the court is closed on 2027-01-17 (weekend), so that rolls forward to 2027-01-19.",
  ]
}

test "a period that skips the storm names it" {
  expect explained("before-hearing,2027-01-20,5,hand") == [
    "Rule 7(a)",
    "Rule 7(a): 5 days before 2027-01-20, counting only open days, is 2027-01-08"
      + " (it was 2027-01-12 before the closure: Winter storm).",
  ]
}

test "days for delivery that skip the storm name it" {
  expect explained("before-hearing,2027-01-15,1,email") == [
    "Rule 7(e)",
    "Rule 7(a): 1 day before 2027-01-15, counting only open days, is 2027-01-14.",
    "Rule 7(e): for delivery by email, 2 days before 2027-01-14, counting only open days,"
      + " is 2027-01-08 (it was 2027-01-12 before the closure: Winter storm).",
  ]
}

test "a roll from a weekend into a closure names both" {
  closures = "first,last,name,status\n2027-01-11,2027-01-11,Flood,new"
  expect explained("after-service,2027-01-02,7,hand", closures).last()
    == "Rule 6(c): the court is closed on 2027-01-09 (weekend), so that rolls forward to 2027-01-12"
      + " (it was 2027-01-11 before the closure: Flood)."
}

test "days that are far from today are worded in the same way" {
  count = "after-service,2026-12-22,21,mail"
  today = each(0, january(15) + docket_size, january(15) - docket_size)
  expect explained(count, today: today) == explained(count)
}

test "a long period has commas" {
  days = each(0, 1, 2, 999, 1000, 1_234_567)
  var out = List<u8>()
  add_days(edit out, days)
  expect out.utf8_lossy() == days.with_noun("day", "days")
}
