import ./changes { Change }
import ./excuses { Cause }
import ./samples { change, day, excuse, season_of, storm, weekly }

// Judges an excuse for BA1 to JFK on the third Monday, which is day 14.
fn finding(
  disruption: Disruption,
  made_on: Date = day(15),
  policy: Policy = Policy {},
  changes: [Change] = [],
  others: [Disruption] = [],
) -> Finding {
  listed = [weekly("1", "08:00")]
  timetable = Timetable.new(listed, changes)
  entry = timetable.entry(Slot { series: 0, week: 2 }) else panic("BA1 has ten dates")
  disruptions = [disruption] + others
  var log = DisruptionLog.new(disruptions)
  judge(disruption, entry, made_on, edit log, policy, cutoff: entry.date)
}

test "a disruption covers its first and last days, and no others" {
  expect finding(Disruption { ..storm(2, 2), from: day(each(10, 14)), to: day(each(14, 20)) })
    == :accepted
  expect finding(Disruption { ..storm(2, 2), from: day(15), to: day(20) }) == :other_dates
  expect finding(Disruption { ..storm(2, 2), from: day(10), to: day(13) }) == :other_dates
}

test "a disruption covers only its routes and airlines, and an empty list covers none" {
  expect finding(Disruption { ..storm(2, 2), routes: :only(["BOS", "JFK"]) }) == :accepted
  expect finding(Disruption { ..storm(2, 2), routes: :only(["BOS"]) }) == :other_routes
  expect finding(Disruption { ..storm(2, 2), routes: :only([]) }) == :other_routes
  expect finding(Disruption { ..storm(2, 2), airlines: :only(["BA"]) }) == :accepted
  expect finding(Disruption { ..storm(2, 2), airlines: :only(["AA"]) }) == :other_airlines
}

test "the first seven causes are accepted by default" {
  cause = each(Cause.all[..7])
  expect finding(Disruption { ..storm(2, 2), cause }) == :accepted
}

test "an airline's own troubles are no excuse, unless the rules say so" {
  cause = each(Cause.technical, Cause.crew_shortage, Cause.commercial)
  trouble = Disruption { ..storm(2, 2), cause }
  expect finding(trouble) == :cause_not_accepted
  expect finding(trouble, policy: Policy { causes: [cause] }) == :accepted
}

test "an excuse may be made beforehand, or up to 30 days after the date" {
  expect finding(storm(2, 2), made_on: day(each(0, 44))) == :accepted
  expect finding(storm(2, 2), made_on: day(45)) == :filed_late
}

test "a date gets a ruling for each excuse that claims it, and one sound excuse is enough" {
  disruptions = [Disruption { ..storm(5, 5), id: "fog" }, storm(2, 2)]
  claimed = [Excuse { ..excuse(0, 2), disruption: "fog" }, excuse(2, 3), excuse(3, 4)]
  given = Season { ..season_of([weekly("1", "08:00")], []), disruptions, excuses: claimed }
  rulings = rule_on_excuses(given, Timetable.new(given.series, []), Partners())[0][2]
  expect rulings == [
    Ruling { disruption: "fog", finding: :other_dates },
    Ruling { disruption: "storm", finding: :accepted },
  ]
  expect is_excused(rulings) and not is_excused(rulings[..1]) and not is_excused([])
}

// It begins on day 7, and only affects IB's flights to MAD.
const in_madrid = Disruption { ..storm(1, 2), routes: :only(["MAD"]), airlines: :only(["IB"]) }

fn changed_on(made_on: Int, airline: Code? = none, route: Code? = none) -> Change {
  Change { ..change(0, airline, route: route), made_on: day(made_on) }
}

test "a date can be changed into a disruption until the day before it begins" {
  expect finding(in_madrid, changes: [changed_on(6, "IB", "MAD")]) == :accepted
  (airline_day, route_day) = each((7, 7), (6, 7), (7, 6), (13, 13))
  changes = [changed_on(airline_day, "IB"), changed_on(route_day, route: "MAD")]
  expect finding(in_madrid, changes: changes) == :changed_into_it
}

test "changing a date back to its series' own terms is changing it into a disruption too" {
  at_jfk = Disruption { ..storm(1, 2), routes: :only(["JFK"]) }
  back = changed_on(8, route: "JFK")
  expect finding(at_jfk, changes: [changed_on(6, route: "MAD"), back]) == :changed_into_it
  expect finding(at_jfk, changes: [changed_on(7, route: "MAD"), back]) == :accepted
}

test "a change within a disruption that has begun costs nothing" {
  disruption = each(storm(1, 2), Disruption { ..storm(1, 2), routes: :only(["JFK", "MAD"]) })
  expect finding(disruption, changes: [changed_on(8, "IB", "MAD")]) == :accepted
}

test "a disruption that continues another is judged from that one's first day" {
  earlier = Disruption { ..in_madrid, id: "earlier", from: day(2), to: day(each(6, 7, 30)) }
  expect finding(in_madrid, changes: [changed_on(1, "IB", "MAD")], others: [earlier]) == :accepted
  expect finding(in_madrid, changes: [changed_on(2, "IB", "MAD")], others: [earlier])
    == :changed_into_it

  // As with one that's listed whole, a date that was there at the start may leave and come back.
  changes = [changed_on(1, "IB", "MAD"), changed_on(3, route: "JFK"), changed_on(8, route: "MAD")]
  expect finding(in_madrid, changes: changes, others: [earlier]) == :accepted
  expect finding(in_madrid, changes: changes) == :changed_into_it
}

test "`changed_into_it` ranks after the date, route and airline, and before cause and filing" {
  changes = [changed_on(8, "IB", "MAD")]
  expect finding(Disruption { ..in_madrid, to: day(13) }, changes: changes) == :other_dates
  expect finding(in_madrid, changes: [changed_on(8, "IB")]) == :other_routes
  expect finding(in_madrid, changes: [changed_on(8, route: "MAD")]) == :other_airlines
  expect finding(Disruption { ..in_madrid, cause: :technical }, made_on: day(45), changes: changes)
    == :changed_into_it
}
