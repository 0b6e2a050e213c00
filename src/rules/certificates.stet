// The rules for what a certificate says. The spec functions take tables and not the State, so that
// a proof can tell that saving the certificate doesn't alter them.
part of state

fn certificate_rules(before: State, after: State, actor: Actor, edit tx: saved_state.Tx) {
  final = every_change(before, after, change => change.was?.stage != :certified)
  kept_final = tx.keeps_rule("a certified credential never changes", final)
  proved require kept_final

  reviewed = every_change(before, after, change => change.leaves_no_doubt())
  kept_reviewed =
    tx.keeps_rule("no certificate is granted until every doubtful day has been ruled on", reviewed)
  proved require kept_reviewed

  earned = every_change(before, after, change => change.certifies_the_stamps(after))
  kept_earned = tx.keeps_rule("a certificate is for the distance that its stamps show", earned)
  proved require kept_earned

  on_foot = every_change(before, after, change => change.certifies_walked_ends(after))
  kept_on_foot = tx.keeps_rule("a certificate starts and ends where the walking did", on_foot)
  proved require kept_on_foot

  with_breaks = every_change(before, after, change => change.certifies_every_break(after))
  kept_breaks = tx.keeps_rule("a certificate records just its walk's breaks", with_breaks)
  proved require kept_breaks

  named = every_change(before, after, change => change.certifies_its_walker(after, actor, tx.now))
  kept_named = tx.keeps_rule("a certificate names its walker, and who granted it and when", named)
  proved require kept_named
}

fn Change.leaves_no_doubt(self) -> Bool {
  grant = @now?.grant else return true
  grant.walk.is_settled()
}

fn Change.certifies_its_walker(self, after: State, actor: Actor, now: Moment) -> Bool {
  Certificate { walker, by, at, .. } = @now?.grant?.certificate else return true
  walker == after.name_of(@owner) and by == after.name_of(actor.id) and at == now
}

// ## Its distance

fn Change.certifies_the_stamps(self, after: State) -> Bool {
  now = @now else return true
  grant = now.grant else return true
  has_earned_distance(grant, in_kept_towns(now.stamps, after.duplicates), now.rulings, after.paths)
}

// Its walk is what these stamps make on the saved paths, and its distance is that walk's credits.
pub spec fn Grant.is_earned_by(self, stamps: [Stamp], rulings: [Ruling], paths: Paths) -> Bool {
  opaque
  @walk == rebuilt(stamps, rulings, network_from(paths))
    and @certificate.distance.units == @walk.credits().sum(credit => credit.step.length.units)
}

fn has_earned_distance(grant: Grant, stamps: [Stamp], rulings: [Ruling], paths: Paths) -> Bool {
  claim result == grant.is_earned_by(stamps, rulings, paths)

  credits = grant.walk.credits()
  var distance = Km(0)
  for at, credit in credits {
    // This also keeps the rules' proofs from reading the search, which would swamp them.
    invariant distance.units == credits[..at].sum(it => it.step.length.units)

    distance += credit.step.length
  }

  grant.walk == rebuilt(stamps, rulings, network_from(paths))
    and grant.certificate.distance == distance
}

// ## Its ends

fn Change.certifies_walked_ends(self, after: State) -> Bool {
  grant = @now?.grant else return true
  has_walked_ends(grant, after.towns)
}

// It has the towns' saved names and the dates of its walk's ends on foot.
pub spec fn Grant.names_walked_ends(self, towns: Towns) -> Bool {
  opaque
  Extent { from, to, first, last } = @certificate.extent
  @walk.walked_ends() is some((start, end))
    and towns.row(start.town)?.name == from
    and towns.row(end.town)?.name == to
    and (first, last) == (start.date, end.date)
}

fn has_walked_ends(grant: Grant, towns: Towns) -> Bool {
  claim result == grant.names_walked_ends(towns)

  (start, end) = grant.walk.walked_ends() else return false
  Extent { from, to, first, last } = grant.certificate.extent
  towns.get(start.town)?.name == from
    and towns.get(end.town)?.name == to
    and (first, last) == (start.date, end.date)
}

// ## Its breaks

fn Change.certifies_every_break(self, after: State) -> Bool {
  grant = @now?.grant else return true
  names_breaks(grant.certificate.breaks, grant.walk, after.towns)
}

// These are all of the walk's breaks, in order, with the towns' saved names.
pub spec fn are_breaks_of(named: [Break], walk: Walk, towns: Towns) -> Bool {
  opaque
  named.size == walk.breaks().size and every i, (from, to) in walk.breaks() {
    towns.row(from)?.name == named[i].from and towns.row(to)?.name == named[i].to
  }
}

fn names_breaks(named: [Break], walk: Walk, towns: Towns) -> Bool {
  claim result == are_breaks_of(named, walk, towns)

  breaks = walk.breaks()
  if named.size != breaks.size { return false }
  for at, (from, to) in breaks {
    // This also keeps the rules' proofs from reading how breaks are found.
    invariant every i in 0..at {
      towns.row(breaks[i].0)?.name == named[i].from and towns.row(breaks[i].1)?.name == named[i].to
    }

    if towns.get(from)?.name != named[at].from or towns.get(to)?.name != named[at].to {
      return false
    }
  }

  true
}
