import ./court { read_rules }
import ./fixtures { cases_with, docket_of, full_cases_with, rules_json }
import ./input { Mistakes }

expect docket_of([]).size == 0 and docket_of([]).batch_count() == 0

test "every bad row is listed" {
  rows = [
    "A,Brief,soon,2027-01-05,14,hand,,",
    "A,Brief,after-service,2027-01-05,14,pigeon,,",
    "A,Brief,after-service,2027-01-05,-1,hand,,",
    "A,Brief,after-service,2027-01-05,,hand,2027-01-20,",
    "A,Brief,,,,,,",
    "A,Brief,,,,,2072-01-05,",
    "A,\"Bri\nef\",,,,,2027-01-05,",
    "A,Brief",
  ]
  messages: List<Text> = [
    `line 2: there's no rule "soon"`,
    `line 3: the rule "after-service" has no delivery method "pigeon"`,
    "line 4: period must be 0 to 3652424",
    "line 5: give all of rule, start, period and delivery, or only a fixed date",
    "line 6: give all of rule, start, period and delivery, or only a fixed date",
    "line 7: 2072-01-05 is outside the calendar in rules.json (2026-11-01 to 2027-06-30)",
    "line 8: filing can't be blank or have control characters",
    "line 10: a row has a different number of cells than the header",
  ]
  expect docket_of(rows) fails Mistakes { messages }
}

test "a misspelled column can't hide the judges' dates" {
  expect read_docket(
    cases_with([]).replace("fixed", "fxed"),
    read_rules(rules_json),
  ) fails Mistakes { messages: ["line 1: the header lacks fixed"] }
}

test "empty rows and other columns are ignored, wherever they are" {
  (header, row) = (cases_with([]), "A,Hearing,,,,,2027-01-20,")
  text: Text = each(
    ",,,,,,,\n{header}{row}\n",
    "{header}{row}\n \n",
    "{header},,\n{row}\n",
    "note,Note,{header}a,b,{row}\n",
  )
  expect read_docket(text, read_rules(rules_json)).size == 1
}

test "a mistake in the header has the header's own line" {
  expect read_docket(
    "\n\n{cases_with([]).replace("fixed", "fxed")}",
    read_rules(rules_json),
  ) fails Mistakes { messages: ["line 3: the header lacks fixed"] }
}

test "a repeated column can't hide the judges' dates" {
  text = cases_with(["A,Brief,after-service,2027-01-05,14,hand,,,2027-01-20"])
  expect read_docket(
    text.replace("answers", "answers,Fixed"),
    read_rules(rules_json),
  ) fails Mistakes { messages: ["line 1: the header repeats fixed"] }
}

test "an optional column can't be repeated" {
  expect read_docket(
    full_cases_with([]).replace("answers", "answers,Reset_From"),
    read_rules(rules_json),
  ) fails Mistakes { messages: ["line 1: the header repeats reset_from"] }
}
