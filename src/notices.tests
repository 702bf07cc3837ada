import ./docket { read_docket }
import ./findings { findings_of }
import ./fixtures { cases_csv, cases_with, full_cases_with, harbor_court }
import ./refusal { mistakes_in }

fn notices_for(rows: [Str]) -> Text { notices_from(cases_with(rows)) }

fn notices_from(cases: Str) -> Text {
  court = harbor_court()
  docket = read_docket(cases, court.rulebook)
  findings = findings_of(court, docket, 0) catch _ { fail mistakes_in(court, docket) }
  var out = List<u8>()
  add_notices(edit out, Wording(court, docket), findings)
  out.utf8_lossy()
}

test "a notice has the case's changes and its conflicts" {
  rows = ["CV-1,Brief,after-service,2027-01-05,7,hand,,", "CV-1,Reply,,,,,2027-01-13,Brief"]
  expect notices_for(rows) == """
    Harbor County Superior Court
    NOTICE OF CHANGED DEADLINES

    Date: 2027-01-14
    To all parties in case CV-1

    Courthouse closed from 2027-01-12 through 2027-01-13: Winter storm.

    Brief is now due on 2027-01-14. Rule 6(c) moved it from 2027-01-12.
      Rule 6(a): 7 days after 2027-01-05 is 2027-01-12.
      Rule 6(c): the court is closed on 2027-01-12 (Winter storm), so that rolls forward to 2027-01-14.

    The following may need an order of the court. No date fixed by a judge has been moved.
      Reply is due on 2027-01-13, before the filing that it answers: Brief, due on 2027-01-14.
      Brief moved from 2027-01-12 to 2027-01-14, so it is now after the date that a judge fixed for Reply, 2027-01-13.
      A judge fixed Reply for 2027-01-13, when the court is closed (Winter storm).

    Clerk of the Court
    {page_break}
    """
}

test "a conflict alone gets a notice" {
  text = notices_for(["CV-1,Brief,after-service,2026-12-29,14,mail,2027-01-15,"])
  expect text.contains("NOTICE OF A SCHEDULING CONFLICT") and not text.contains("is now due")
  expect text.contains("Without that order, Rule 6(c) would move it from 2027-01-15 to 2027-01-19.")
}

test "a conflict that the closure didn't cause says so" {
  expect notices_for(["CV-1,Reply,,,,,2027-01-20,Brief", "CV-1,Brief,,,,,2027-01-21,"])
    .contains("That was also so before the closure.")
}

expect notices_for(["CV-1,Answer,after-service,2027-01-04,21,hand,,"]) == ""

test "a damaged docket gets notices or a reason, and never a panic" (position: u16, typo: u8) {
  typos = "0123456789-,\"\n x"
  var rows = copy cases_csv.lines()[1..].join("\n").bytes
  rows[Int(position) % rows.size] = typos[Int(typo) % typos.size]
  _ = notices_from(full_cases_with([rows.utf8_lossy()])) catch e {
    expect not e.messages.is_empty()
  }
}
