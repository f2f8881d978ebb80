import tzdata
import ./cast { line_of, terms_of }

test "the earliest closing is the day after the last turn, by the church's calendar" {
  now = time.parse("2027-03-01T03:00:00Z") else never
  chicago = tzdata.load("America/Chicago") else never
  expect "{earliest(line_of(["ann", "bo"]), now, Zone.new_utc())}" == "2027-03-16"
  expect "{earliest(line_of(["ann", "bo"]), now, chicago)}" == "2027-03-15"
  expect "{earliest(line_of([]), now, Zone.new_utc())}" == "2027-03-02"
}

test "that day is allowed, and the one before it isn't" {
  (line, now) = (line_of(["ann", "bo"]), time.parse("2027-03-01T09:00:00Z") else never)
  check_room(terms_of(1, "2027-03-16"), line, now, Zone.new_utc())
  expect check_room(terms_of(1, "2027-03-15"), line, now, Zone.new_utc()) fails e
    and e.message.starts_with("The closing date has to be March 16, 2027 or later")
}
