// The rules for the certificates as a whole: each has its own number, and its own days among its
// walker's.
part of state

fn register_rules(before: State, after: State, edit tx: saved_state.Tx) {
  numbered = every_change(
    before,
    after,
    change => change.takes_number(before.certificates_granted + 1, after.certificates_granted),
  )
  kept_numbered = tx.keeps_rule("a certificate takes the next number", numbered)
  proved require kept_numbered

  counted = after.credentials.total_change(before.credentials, certificates_in)
    == i128(after.certificates_granted) - i128(before.certificates_granted)
  kept_counted = tx.keeps_rule("the count of certificates is how many there are", counted)
  proved require kept_counted

  // By the last two rules a change grants one at most, so any other was there before.
  once = every_change(before, after, change => change.certifies_new_days(before))
  kept_once = tx.keeps_rule("nobody gets two certificates for the same day", once)
  proved require kept_once
}

pub spec fn certificate_of(row: Private<Credential>) -> Certificate? {
  row.read(private_rows.read_as(row.owner))?.grant?.certificate
}

// ## Numbers

// The count only goes up by one, so a change can't give one number to two certificates.
fn Change.takes_number(self, next: Int, count: Int) -> Bool {
  number = @now?.grant?.certificate.number else return true
  number == next and number == count
}

fn certificates_in(row: Private<Credential>) -> Int {
  claim never panics

  credential = row.read(private_rows.read_as(row.owner)) else return 0
  if credential.grant is none { 0 } else { 1 }
}

spec fn State.has_distinct_numbers(self) -> Bool {
  every id: Text {
    if @credentials.row(id) is some(row) and certificate_of(row) is some(held) {
      held.number <= @certificates_granted and every other_id: Text {
        if other_id != id and @credentials.row(other_id) is some(other) {
          certificate_of(other)?.number != held.number
        }
      }
    }
  }
}

pub proof fn a_new_desk_has_distinct_numbers() { claim State {}.has_distinct_numbers() }

fn State.is_numbered_in_turn(self) -> Bool {
  numbers = @credentials.all()
    .map(row => opened(row.value())?.grant?.certificate.number)
    .filter_map(it => it)
    .sorted()
  numbers.size == @certificates_granted and numbers == List.filled_by(numbers.size, i => i + 1)
}

// ## Days

fn Change.certifies_new_days(self, before: State) -> Bool {
  extent = @now?.grant?.certificate.extent else return true
  has_free_dates(before.credentials, @owner, extent)
}

// These dates run forward, and none of them is on a certificate that this walker has.
pub spec fn are_free(credentials: Credentials, walker_id: Str, dates: Extent) -> Bool {
  opaque
  dates.first <= dates.last and every id: Text {
    if credentials.row(id) is some(row)
        and row.owner == walker_id
        and certificate_of(row) is some(held) {
      held.extent.last < dates.first or dates.last < held.extent.first
    }
  }
}

fn has_free_dates(credentials: Credentials, walker_id: Str, dates: Extent) -> Bool {
  claim result == are_free(credentials, walker_id, dates)

  ids = credentials.all_with_key(it => it.owner, walker_id).keys()
  for at, id in ids {
    // This also keeps the rules' proofs from reading the index.
    invariant every i in 0..at { not covers_any(credentials.row(ids[i]), dates) }

    if covers_any(credentials.get(id), dates) { return false }
  }

  dates.first <= dates.last
}

fn covers_any(row: Private<Credential>?, dates: Extent) -> Bool {
  grant = opened(row)?.grant else return false
  grant.certificate.extent.shares_a_date(dates)
}
