// Disruptions, the excuses that blame them, and the rulings on those.
import json { Json }
import time { Date }
import ./schedule { Code, Id }

pub type Cause =
  | weather
  | airport_closure
  | airspace_closure
  | air_traffic_control
  | government_order
  | fleet_grounding
  | strike
  | technical
  | crew_shortage
  | commercial

pub type Scope = all | only(List<Code>)

// The scopes have no defaults, so that leaving one out can't excuse the whole airport.
pub data Disruption { id: Id, cause: Cause, from: Date, to: Date, routes: Scope, airlines: Scope }
  where from <= to, "`to` can't be before `from`"

// An airline's claim that a disruption kept it from a series' dates, from `from` to `to`.
pub data Excuse { series: Id, disruption: Id, from: Date, to: Date, made_on: Date }
  where from <= to, "`to` can't be before `from`"

pub data Policy {
  // By default, these are the causes that are outside an airline's control.
  causes: List<Cause> = [
    :weather,
    :airport_closure,
    :airspace_closure,
    :air_traffic_control,
    :government_order,
    :fleet_grounding,
    :strike,
  ],
  filing_days: Size = 30,  // how long after a date its excuse may be made
}

pub table Finding    | label: Str {
  accepted           | "accepted"
  other_dates        | "refused, as it didn't affect this date"
  other_routes       | "refused, as it didn't affect this route"
  other_airlines     | "refused, as it didn't affect this airline"
  changed_into_it    | "refused, as the date was changed into it"
  cause_not_accepted | "refused, as the rules don't accept its cause"
  filed_late         | "refused, as it was claimed too late"
}

// What was found when one date was blamed on one disruption.
pub data Ruling {
  disruption: Id,
  finding: Finding,
  claimed_for: Id? = none,  // the partner that claimed it, if it was passed on
}

Disruption is Json
Excuse is Json
Policy is Json

pub fn Scope.includes(self, code: Code) -> Bool {
  match self {
    :all => true
    :only(codes) => codes.has(code)
  }
}

pub fn Disruption.includes(self, airline: Code, route: Code) -> Bool {
  @routes.includes(route) and @airlines.includes(airline)
}

pub fn is_excused(rulings: [Ruling]) -> Bool { rulings.any(ruling => ruling.finding == :accepted) }
