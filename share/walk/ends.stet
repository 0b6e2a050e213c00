// Where and when a walk began and ended.
part of walk

// The stamps that the walker first set out from and last arrived at, on foot.
pub fn Walk.walked_ends(self) -> (Visit, Visit)? {
  claim (result is none) == (every day in @days {
    every at in 0..day.legs.size { not @was_walked(day, at) }
  })

  // Each end belongs to a leg that was walked, and nothing was walked beyond it.
  claim if result is some((start, _)) {
    any i, day in @days {
      any j, leg in day.legs {
        leg.from == start and @was_walked(day, j) and @walked_only((k, l) => (k, l) >= (i, j))
      }
    }
  }

  claim if result is some((_, end)) {
    any i, day in @days {
      any j, leg in day.legs {
        leg.to == end and @was_walked(day, j) and @walked_only((k, l) => (k, l) <= (i, j))
      }
    }
  }

  first_day = try @days.find_where(day => @has_walking(day))
  last_day = try @days.find_last_where(day => @has_walking(day))
  first = try @walked_on(@days[first_day]).min()
  last = try @walked_on(@days[last_day]).max()
  prove @was_walked(@days[first_day], first)
    and @walked_only((k, l) => (k, l) >= (first_day, first))
  prove every i in last_day + 1..@days.size { not @has_walking(@days[i]) }
  prove @was_walked(@days[last_day], last) and @walked_only((k, l) => (k, l) <= (last_day, last))
  (@days[first_day].legs[first].from, @days[last_day].legs[last].to)
}

fn Walk.has_walking(self, day: Day) -> Bool {
  claim result == (any at in 0..day.legs.size { @was_walked(day, at) })

  not @walked_on(day).is_empty()
}

// Whether every walked leg passes this test, which gets the indexes of its day and of the leg.
pub spec fn Walk.walked_only(self, is_within: fn(Int, Int) -> Bool) -> Bool {
  every i, day in @days {
    every j in 0..day.legs.size { not @was_walked(day, j) or is_within(i, j) }
  }
}

// Nothing is credited for a date outside the walked ends, where it could be certified again.
pub proof fn Walk.ends_cover_credit(self, credit: Credit) {
  require @is_in_order() and @earned(credit)
  claim @walked_ends() is some((start, end)) and start.date <= credit.date <= end.date
}

pub proof fn Walk.has_ends_if_it_earns(self) {
  require @is_in_order()
  claim if @distance() != 0 {
    @walked_ends() is some((start, end)) and start.date <= end.date
  }

  if @credits().first() is some(credit) { @ends_cover_credit(credit) }
}
