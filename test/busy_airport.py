#!/usr/bin/env python3
# Runs a summer at the busiest of airports through the built program: about 10,000 series and
# 280,000 flights, at its end, partway through, with every date changed, paired into turnarounds,
# and rerouted into a closure that's listed day by day. Then it runs a shuttle that's always late,
# where all the slots compete, and one where they all tie.
import datetime
import json
import os
import random
import subprocess
import time

START = datetime.datetime(2027, 3, 28)
WEEKS = 31
RENUMBERED = 5000  # what's added to a flight's number when it changes


def add_daily_service(season, airline, number, movement, route, minute, operate):
    """Adds a series for each weekday. `operate` gives a flight's number and delay, or None."""
    for weekday in range(7):
        first = START + datetime.timedelta(days=weekday, minutes=minute)
        service = {"airline": airline, "movement": movement, "route": route}
        season["series"].append({
            **service,
            "id": f"{airline}{number}/{weekday}",
            "number": str(number),
            "time": f"{first:%H:%M}",
            "first": f"{first:%F}",
            "last": f"{first + datetime.timedelta(weeks=WEEKS - 1):%F}",
        })
        for week in range(WEEKS):
            if flown := operate(number):
                at = first + datetime.timedelta(weeks=week, minutes=flown[1])
                season["flights"].append({**service, "number": str(flown[0]), "time": f"{at:%FT%T}Z"})


def new_season():
    rules = {"hand_back_deadline": "2027-01-31"}
    return {"as_of": "2027-11-15T00:00:00Z", "rules": rules, "series": [], "flights": []}


def run(name, season):
    with open(f"{name}.json", "w") as file:
        json.dump(season, file)
    began = time.time()
    output = subprocess.check_output([os.environ["PROGRAM"], f"{name}.json", "--json"], timeout=120)
    print(f"{name}: {len(season['flights'])} flights in {time.time() - began:.1f} s")

    return json.loads(output)


def assess(name, season):
    report = run(name, season)
    assert len(report["standings"]) == len(season["series"])
    matched = []
    for standing in report["standings"]:
        assert sum(standing["tally"].values()) == WEEKS, standing
        expected = "keep" if standing["tally"]["used"] >= 25 else "lose"
        assert standing["decision"]["verdict"] == expected, standing
        matched += [date["operation"]["flight"] for date in standing["dates"] if "operation" in date]

    # Every flight was made for a slot, so each has to be matched, and just once, unless a neighbor's
    # renumbered flight was taken for that slot's punctual one.
    assert sorted(matched + report["unmatched"]) == list(range(len(season["flights"])))
    for flight in report["unmatched"]:
        rival = date_made_for(season["flights"][flight], season, report)["operation"]
        assert rival["timing"] == "on_time", rival
        assert int(season["flights"][rival["flight"]]["number"]) > RENUMBERED, rival
    return report["standings"]


def date_made_for(flight, season, report):
    """The flight ran within 12 hours of one of its service's dates."""
    ran = datetime.datetime.fromisoformat(flight["time"][:-1])
    [found] = [
        date
        for series, standing in zip(season["series"], report["standings"])
        if int(series["number"]) == int(flight["number"]) % RENUMBERED
        for date in standing["dates"]
        if abs(datetime.datetime.fromisoformat(f"{date['date']}T{series['time']}") - ran) < datetime.timedelta(hours=12)
    ]
    return found


def assess_partway(season, now, final_standings):
    """Nothing that's missed or lost is saved later, and only the last day's dates are in doubt."""
    as_of = f"{now:%FT%T}Z"
    flights = [flight for flight in season["flights"] if flight["time"] <= as_of]
    report = run("partway", {**season, "as_of": as_of, "flights": flights})
    in_doubt_from = f"{now - datetime.timedelta(days=1):%F}"
    for standing, final in zip(report["standings"], final_standings, strict=True):
        assert standing["decision"]["verdict"] != "lose" or final["decision"]["verdict"] == "lose", standing
        for date, final_date in zip(standing["dates"], final["dates"], strict=True):
            assert date["outcome"] != "missed" or final_date["outcome"] == "missed", standing
            assert date["outcome"] != "future" or date["date"] >= in_doubt_from, standing


def assess_changed(season, plain_standings):
    """Every series is listed with other terms, and changed to the real ones. It's judged the same."""
    listed, changes, terms_of = [], [], {}
    for series in season["series"]:
        terms = terms_of[series["id"]] = {term: series[term] for term in ["airline", "number", "route", "time"]}
        listed.append({**series, "airline": "ZZ", "number": "1", "route": "ZZZ", "time": "00:00"})
        changes.append({"series": series["id"], "from": series["first"], "made_on": "2027-03-01", **terms})
    report = run("changed", {**season, "series": listed, "changes": changes})
    for standing in report["standings"]:
        assert standing.pop("changed_for_good") == terms_of[standing["id"]], standing
        for date in standing["dates"]:
            assert date.pop("changed_to") == terms_of[standing["id"]], standing
    assert report["standings"] == plain_standings


def assess_paired(season):
    """Each landing claims every date. Its partner is judged as if it had claimed them too."""
    landings = [series for series in season["series"] if series["movement"] == "landing"]
    takeoffs = [series for series in season["series"] if series["movement"] == "takeoff"]
    partner_of = {takeoff["id"]: landing["id"] for takeoff, landing in zip(takeoffs, landings)}
    span = {"from": f"{START:%F}", "to": f"{START + datetime.timedelta(weeks=WEEKS):%F}"}
    season = {**season, "disruptions": [{"id": "ash", "cause": "weather", **span, "routes": "all", "airlines": "all"}]}

    def claims(ids):
        return [{"series": claimant, "disruption": "ash", **span, "made_on": span["from"]} for claimant in ids]

    listed = [{**series, "partner": partner_of.get(series["id"])} for series in season["series"]]
    report = run("paired", {**season, "series": listed, "excuses": claims(partner_of.values())})
    for standing in report["standings"]:
        if standing["id"] in partner_of:
            for date in standing["dates"]:
                assert date["rulings"][0].pop("claimed_for") == partner_of[standing["id"]], standing
    assert report == run("claimed twice", {**season, "excuses": claims([*partner_of, *partner_of.values()])})


def assess_closed(season):
    """Every series is rerouted to JFK, and half of them once it had closed. Only those are refused."""

    def day(days):
        return f"{START + datetime.timedelta(days=days):%F}"

    scope = {"cause": "airport_closure", "routes": {"only": ["JFK"]}, "airlines": "all"}
    parts = [{"id": day(days), "from": day(days), "to": day(days), **scope} for days in range(-9, 7 * WEEKS)]
    random.shuffle(parts)
    changes, excuses = [], []
    for index, series in enumerate(season["series"]):
        changes.append({"series": series["id"], "from": day(0), "made_on": day(index % 2 - 10), "route": "JFK"})
        for week in range(WEEKS):
            date = day(index % 7 + 7 * week)
            excuses.append({"series": series["id"], "disruption": date, "from": date, "to": date, "made_on": date})
    report = run("closed", {**season, "disruptions": parts, "changes": changes, "excuses": excuses})
    for index, standing in enumerate(report["standings"]):
        expected = ["accepted", "changed_into_it"][index % 2]
        assert [ruling["finding"] for date in standing["dates"] for ruling in date["rulings"]] == [expected] * WEEKS


def ordinary_day(number):
    luck = random.random()
    if luck < 0.10:
        return None
    if luck < 0.15:
        return number + RENUMBERED, random.randint(-10, 120)
    return number, random.randint(31, 600) if luck < 0.30 else random.randint(-20, 30)


random.seed(1)
airport = new_season()
for number in range(1, 1431):
    airline = "BA" if number % 2 else f"X{number % 80}"
    movement = random.choice(["takeoff", "landing"])
    route = f"R{random.randrange(60)}"
    add_daily_service(airport, airline, number, movement, route, random.randrange(300, 1400), ordinary_day)
random.shuffle(airport["flights"])
standings = assess("airport", airport)
assess_partway(airport, START + datetime.timedelta(weeks=25, hours=9), standings)
assess_changed(airport, standings)
assess_paired(airport)
assess_closed(airport)

shuttle = new_season()
for number in range(1, 49):
    add_daily_service(shuttle, "BA", number, "takeoff", "EDI", (number - 1) * 30, lambda own: (own, 45))
for standing in assess("shuttle", shuttle):
    assert standing["is_persistently_mistimed"], standing
    assert all(date["operation"]["minutes_late"] == 45 for date in standing["dates"]), standing

# Each flight is halfway between two slots, and the last never left, so any one date could go without.
tied = new_season()
for number in range(1, 13):
    add_daily_service(tied, "BA", number, "takeoff", "EDI", (number - 1) * 120, lambda own: (own + RENUMBERED, 60))
tied["flights"].remove(max(tied["flights"], key=lambda flight: flight["time"]))
unflown = [
    (standing["id"], week)
    for standing in run("tied", tied)["standings"]
    for week, date in enumerate(standing["dates"])
    if "operation" not in date
]
assert unflown == [("BA9/6", WEEKS - 1)], unflown
