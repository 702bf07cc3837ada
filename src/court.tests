import ./calendar { all_kinds }
import ./fixtures { day, harbor_court, january, rules_json }

test "each rule is paired with each of its delivery methods" {
  rulebook = read_rules(rules_json)
  roll = Roll { citation: "Rule 7(c)", direction: :backward, before_delivery: false }
  expect rulebook.methods[rulebook.find_method("before-hearing", "mail")] == Method {
    rule: Rule { citation: "Rule 7(a)", direction: :backward, skips: all_kinds, roll },
    delivery_name: "mail",
    delivery: Delivery { citation: "Rule 7(d)", days: 5, skips: Kinds {} },
  }
}

expect kinds_of([:weekends]) == Kinds { weekends: true }
expect kinds_of([:closures, :closures]) == Kinds { closures: true }

test "only the new closures differ between the two calendars" {
  court = harbor_court()
  expect court.was.closed_days(Kinds { closures: true }) == [day("2026-12-30")]
  expect court.now.closed_days(Kinds { closures: true })
    == [day("2026-12-30"), january(12), january(13)]
  expect court.was.schedule.why_closed(january(1)) == "New Year's Day"
}

fn refusal(from: Str, to: Str) -> Text {
  _ = read_rules(rules_json.replace(from, to)) catch e { return e.messages.join("\n") }
  "accepted"
}

test "a mistake in the rules is refused" {
  expect refusal("before_delivery", "before_delivry").ends_with("Did you mean before_delivery?")
  expect refusal(`"days": 3`, `"days": -3`)
    == "rules.after-service.delivery.mail.days: must be 0 to 3652424"
  expect refusal("2026-11-01", "2028-11-01") == "calendar_from is after calendar_through"
  expect refusal("before-hearing", "after-service") == "rules.after-service: appears twice"
  expect refusal("Rule 6(a)", `Rule\f6(a)`)
    == "rules.after-service.citation: can't be blank or have control characters"
}

// A calendar may have a single day.
expect refusal("2026-11-01", "2027-06-30") == "accepted"

test "every bad closure is listed" {
  rows = [
    "first,last,name,status",
    "2027-01-13,2027-01-12,Storm,new",
    "2026-01-12,2026-01-13,Storm,new",
    "2027-02-30,2027-03-01,Storm,new",
    "2027-01-12,2027-01-13,Storm,",
  ]
  expect read_closures(rows.join("\n"), read_rules(rules_json)) fails Mistakes {
    messages: [
      "line 2: the closure ends before it begins",
      "line 3: 2026-01-12 is outside the calendar in rules.json (2026-11-01 to 2027-06-30)",
      "line 4: first must be a date, such as 2026-01-02",
      "line 5: status is empty, but must be one of the allowed values (earlier, new)",
    ],
  }
}

test "a sheet may have a byte-order mark, spaces, other columns and empty rows" {
  expect read_holidays("\u{feff}Name, Date ,note\r\n\"Day, Big\", 2027-01-04 ,x\r\n,,\r\n")
    == [Closing { name: "Day, Big", days: Span { first: january(4), last: january(4) } }]
}

test "a file with no header isn't taken to be empty" {
  expect read_holidays(each("", "2027-01-01,New Year")) fails Mistakes {
    messages: ["line 1: the header lacks date, name"],
  }
}
