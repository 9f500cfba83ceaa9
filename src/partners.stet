// Pairs the two series of each turnaround.
import ./problems { Problem, Record }
import ./schedule { Series, goes_with }

// Each paired series' position, with its partner's, whichever of them named the other.
pub type Partners = Map<Size, Size>

// It's enough for either to name the other.
pub spec fn are_partners(one: Series, other: Series) -> Bool {
  one.partner == other.id or other.partner == one.id
}

pub spec fn are_partners_in(partners: Partners, listed: [Series]) -> Bool {
  (every _, at in partners { at < listed.size }) and every at, one in listed {
    every other_at, other in listed { (partners.get(at) == other_at) == are_partners(one, other) }
  }
}

pub spec fn are_validly_paired(listed: [Series]) -> Bool {
  (every series in listed { has_valid_partner(series, listed) }) and has_only_pairs(listed)
}

spec fn has_valid_partner(series: Series, listed: [Series]) -> Bool {
  series.partner is none or any other in listed {
    series.partner == other.id
      and other.movement != series.movement
      and any week in 0..series.weeks() {
        any other_week in 0..other.weeks() { goes_with(other, other_week, series.date(week)) }
      }
  }
}

// No series has two partners.
spec fn has_only_pairs(listed: [Series]) -> Bool {
  every series in listed {
    every at, one in listed {
      every other_at, other in listed {
        if are_partners(series, one) and are_partners(series, other) { at == other_at }
      }
    }
  }
}

// Fails with the first series whose `partner` is a mistake. `series_at` has each id's position.
pub fn pair_up(listed: [Series], series_at: Map<Text, Size>) -> Partners fails Problem {
  proved require every index, series in listed { series_at.get(series.id) == index }
  proved require every id, index in series_at { listed.get(index)?.id == id }

  claim succeeds == are_validly_paired(listed)
  claim if succeeds { are_partners_in(result, listed) }

  var partners = Partners()
  for index, series in listed {
    invariant every at, one in listed {
      every other_at, other in listed {
        (partners.get(at) == other_at)
          == ((at < index and one.partner == other.id)
            or (other_at < index and other.partner == one.id))
      }
    }

    id = series.partner else continue
    record = Record { list: "series", index }
    at = series_at.get(id) else fail :unknown_series(record, id)
    if listed[at].movement == series.movement { fail :same_movement(record, id) }
    if not series.meets(listed[at]) { fail :no_dates_together(record, id) }

    for (one, other) in [(index, at), (at, index)] {
      if partners.get(one) is some(earlier) and earlier != other {
        fail :already_paired(record, listed[one].id, listed[earlier].id)
      }
    }

    partners[index] = at
    partners[at] = index
  }

  partners
}
