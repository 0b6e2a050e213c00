// What has to be true of a new certificate. Each spec function says one thing for the proofs, and
// the function below it tests that for the rules. They take tables and not the State, so that a
// proof can tell that saving the certificate doesn't alter them.
part of state

// Its walk is what these stamps make on the saved paths, and its distance is that walk's credits.
pub spec fn Grant.is_earned_by(self, stamps: [Stamp], rulings: [Ruling], paths: Paths) -> Bool {
  opaque
  @walk == rebuilt(stamps, rulings, network_from(paths))
    and @certificate.distance.units == @walk.credits().sum(credit => credit.step.length.units)
}

fn has_earned_distance(grant: Grant, stamps: [Stamp], rulings: [Ruling], paths: Paths) -> Bool {
  claim result == grant.is_earned_by(stamps, rulings, paths)

  credits = grant.walk.credits()
  var distance = Km(0)
  for at, credit in credits {
    // This also keeps the rules' proofs from reading the search, which would swamp them.
    invariant distance.units == credits[..at].sum(it => it.step.length.units)

    distance += credit.step.length
  }

  grant.walk == rebuilt(stamps, rulings, network_from(paths))
    and grant.certificate.distance == distance
}

// It has the towns' saved names and the dates of its walk's ends on foot.
pub spec fn Grant.names_walked_ends(self, towns: Towns) -> Bool {
  opaque
  Extent { from, to, first, last } = @certificate.extent
  @walk.walked_ends() is some((start, end))
    and towns.row(start.town)?.name == from
    and towns.row(end.town)?.name == to
    and (first, last) == (start.date, end.date)
}

fn has_walked_ends(grant: Grant, towns: Towns) -> Bool {
  claim result == grant.names_walked_ends(towns)

  (start, end) = grant.walk.walked_ends() else return false
  Extent { from, to, first, last } = grant.certificate.extent
  towns.get(start.town)?.name == from
    and towns.get(end.town)?.name == to
    and (first, last) == (start.date, end.date)
}

// These are all of the walk's breaks, in order, with the towns' saved names.
pub spec fn are_breaks_of(named: [Break], walk: Walk, towns: Towns) -> Bool {
  opaque
  named.size == walk.breaks().size and every i, (from, to) in walk.breaks() {
    towns.row(from)?.name == named[i].from and towns.row(to)?.name == named[i].to
  }
}

fn names_breaks(named: [Break], walk: Walk, towns: Towns) -> Bool {
  claim result == are_breaks_of(named, walk, towns)

  breaks = walk.breaks()
  if named.size != breaks.size { return false }
  for at, (from, to) in breaks {
    // This also keeps the rules' proofs from reading how breaks are found.
    invariant every i in 0..at {
      towns.row(breaks[i].0)?.name == named[i].from and towns.row(breaks[i].1)?.name == named[i].to
    }

    if towns.get(from)?.name != named[at].from or towns.get(to)?.name != named[at].to {
      return false
    }
  }

  true
}

// These dates run forward, and none of them is on a certificate that this walker has.
pub spec fn are_free(credentials: Credentials, walker_id: Str, dates: Extent) -> Bool {
  opaque
  dates.first <= dates.last and every id: Text {
    if credentials.row(id) is some(row)
        and row.owner == walker_id
        and certificate_of(row) is some(held) {
      held.extent.last < dates.first or dates.last < held.extent.first
    }
  }
}

fn has_free_dates(credentials: Credentials, walker_id: Str, dates: Extent) -> Bool {
  claim result == are_free(credentials, walker_id, dates)

  ids = credentials.all_with_key(it => it.owner, walker_id).keys()
  for at, id in ids {
    // This also keeps the rules' proofs from reading the index.
    invariant every i in 0..at { not covers_any(credentials.row(ids[i]), dates) }

    if covers_any(credentials.get(id), dates) { return false }
  }

  dates.first <= dates.last
}

fn covers_any(row: Private<Credential>?, dates: Extent) -> Bool {
  grant = opened(row)?.grant else return false
  grant.certificate.extent.shares_a_date(dates)
}

pub spec fn certificate_of(row: Private<Credential>) -> Certificate? {
  row.read(private_rows.read_as(row.owner))?.grant?.certificate
}
