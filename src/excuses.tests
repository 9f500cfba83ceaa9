import ./samples { day, excuse, monday, storm, weekly }

// Judges an excuse for BA1 to JFK on the third Monday, which is day 14.
fn finding(disruption: Disruption, made_on: Date = day(15), policy: Policy = Policy {}) -> Finding {
  judge(disruption, weekly("1", "08:00"), monday(2), made_on, policy)
}

test "a disruption covers its first and last days, and no others" {
  expect finding(Disruption { ..storm(2, 2), from: day(each(10, 14)), to: day(each(14, 20)) })
    == :accepted
  expect finding(Disruption { ..storm(2, 2), from: day(15), to: day(20) }) == :other_dates
  expect finding(Disruption { ..storm(2, 2), from: day(10), to: day(13) }) == :other_dates
}

test "a disruption covers only its routes and airlines, and an empty list covers none" {
  expect finding(Disruption { ..storm(2, 2), routes: :only(["BOS", "JFK"]) }) == :accepted
  expect finding(Disruption { ..storm(2, 2), routes: :only(["BOS"]) }) == :other_routes
  expect finding(Disruption { ..storm(2, 2), routes: :only([]) }) == :other_routes
  expect finding(Disruption { ..storm(2, 2), airlines: :only(["BA"]) }) == :accepted
  expect finding(Disruption { ..storm(2, 2), airlines: :only(["AA"]) }) == :other_airlines
}

test "the first seven causes are accepted by default" {
  cause = each(Cause.all[..7])
  expect finding(Disruption { ..storm(2, 2), cause }) == :accepted
}

test "an airline's own troubles are no excuse, unless the rules say so" {
  cause = each(Cause.technical, Cause.crew_shortage, Cause.commercial)
  trouble = Disruption { ..storm(2, 2), cause }
  expect finding(trouble) == :cause_not_accepted
  expect finding(trouble, policy: Policy { causes: [cause] }) == :accepted
}

test "an excuse may be made beforehand, or up to 30 days after the date" {
  expect finding(storm(2, 2), made_on: day(each(0, 44))) == :accepted
  expect finding(storm(2, 2), made_on: day(45)) == :filed_late
}

test "a date gets a ruling for each excuse that claims it, and one sound excuse is enough" {
  disruptions = [Disruption { ..storm(5, 5), id: "fog" }, storm(2, 2)]
  claimed = [Excuse { ..excuse(0, 2), disruption: "fog" }, excuse(2, 3), excuse(3, 4)]
  rulings = rulings_on(weekly("1", "08:00"), monday(2), claimed, disruptions, Policy {})
  expect rulings == [
    Ruling { disruption: "fog", finding: :other_dates },
    Ruling { disruption: "storm", finding: :accepted },
  ]
  expect is_excused(rulings) and not is_excused(rulings[..1]) and not is_excused([])
}
