// The form for the year and the client.
part of form

fn Form.set_year_and_client(self, edit job: Commission) {
  job.year = parse_year(@first)
  job.client = unicode.trim(@second)
}

fn parse_year(typed: Str) -> Year {
  if unicode.trim(typed).to_int() is some(number) and Year.of(number) is some(year) { return year }
  fail Refusal { message: "The year has to be a whole number from 1 to 9999." }
}

// For the claims of `Form.apply`. The line is judged by the year that she typed, and by no other.
spec fn sets_year(form: Form, after: Year?, is_accepted: Bool) -> Bool {
  is_accepted == (number_in(form.first) is some(year) and 1 <= year <= 9999)
    and if is_accepted { after is some(year) and number_in(form.first) == year }
}
