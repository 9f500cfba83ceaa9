{
  "as_of": "2027-05-12T00:00:00Z",
  "rules": {"hand_back_deadline": "2027-01-31"},
  "series": [
    {"id": "BA117-Mon", "airline": "BA", "number": "117", "movement": "takeoff", "route": "JFK", "time": "08:25", "first": "2027-04-05", "last": "2027-05-24"},
    {"id": "BA112-Mon", "airline": "BA", "number": "112", "movement": "landing", "route": "JFK", "time": "06:20", "first": "2027-04-05", "last": "2027-05-24", "partner": "BA117-Mon"},
    {"id": "AF1080-Mon", "airline": "AF", "number": "1080", "movement": "landing", "route": "CDG", "time": "11:00", "first": "2027-04-05", "last": "2027-05-24"},
    {"id": "EI151-Mon", "airline": "EI", "number": "151", "movement": "takeoff", "route": "DUB", "time": "17:40", "first": "2027-04-05", "last": "2027-05-24"}
  ],
  "flights": [
    {"airline": "BA", "number": "117", "movement": "takeoff", "route": "JFK", "time": "2027-04-05T08:29:00Z"},
    {"airline": "BA", "number": "117", "movement": "takeoff", "route": "JFK", "time": "2027-04-12T11:35:00Z"},
    {"airline": "BA", "number": "9117", "movement": "takeoff", "route": "JFK", "time": "2027-04-26T08:37:00Z"},
    {"airline": "BA", "number": "117", "movement": "takeoff", "route": "JFK", "time": "2027-05-03T08:22:00Z"},
    {"airline": "BA", "number": "117", "movement": "takeoff", "route": "JFK", "time": "2027-05-10T08:34:00Z"},
    {"airline": "BA", "number": "112", "movement": "landing", "route": "JFK", "time": "2027-04-05T06:18:00Z"},
    {"airline": "BA", "number": "112", "movement": "landing", "route": "JFK", "time": "2027-04-12T06:31:00Z"},
    {"airline": "BA", "number": "112", "movement": "landing", "route": "JFK", "time": "2027-04-26T06:20:00Z"},
    {"airline": "BA", "number": "112", "movement": "landing", "route": "JFK", "time": "2027-05-03T06:12:00Z"},
    {"airline": "BA", "number": "112", "movement": "landing", "route": "JFK", "time": "2027-05-10T06:27:00Z"},
    {"airline": "AF", "number": "1080", "movement": "landing", "route": "CDG", "time": "2027-04-05T11:00:00Z"},
    {"airline": "AF", "number": "1080", "movement": "landing", "route": "CDG", "time": "2027-04-12T11:03:00Z"},
    {"airline": "AF", "number": "1080", "movement": "landing", "route": "CDG", "time": "2027-04-26T11:09:00Z"},
    {"airline": "AF", "number": "1080", "movement": "landing", "route": "CDG", "time": "2027-05-03T11:12:00Z"},
    {"airline": "AF", "number": "1080", "movement": "landing", "route": "CDG", "time": "2027-05-10T11:15:00Z"},
    {"airline": "EI", "number": "151", "movement": "takeoff", "route": "DUB", "time": "2027-04-05T18:50:00Z"},
    {"airline": "EI", "number": "151", "movement": "takeoff", "route": "DUB", "time": "2027-04-12T18:51:00Z"},
    {"airline": "EI", "number": "151", "movement": "takeoff", "route": "DUB", "time": "2027-04-19T18:52:00Z"},
    {"airline": "EI", "number": "151", "movement": "takeoff", "route": "DUB", "time": "2027-04-26T18:53:00Z"},
    {"airline": "EI", "number": "151", "movement": "takeoff", "route": "DUB", "time": "2027-05-03T18:54:00Z"},
    {"airline": "EI", "number": "151", "movement": "takeoff", "route": "DUB", "time": "2027-05-10T18:55:00Z"}
  ],
  "hand_backs": [
    {"series": "BA117-Mon", "from": "2027-05-24", "to": "2027-05-24", "made_on": "2027-01-20"}
  ],
  "disruptions": [
    {"id": "New York storm", "cause": "weather", "from": "2027-04-18", "to": "2027-04-19", "routes": {"only": ["JFK", "EWR"]}, "airlines": "all"}
  ],
  "excuses": [
    {"series": "BA117-Mon", "disruption": "New York storm", "from": "2027-04-19", "to": "2027-04-19", "made_on": "2027-04-21"},
    {"series": "AF1080-Mon", "disruption": "New York storm", "from": "2027-04-19", "to": "2027-04-19", "made_on": "2027-04-21"}
  ],
  "changes": [
    {"series": "AF1080-Mon", "from": "2027-05-17", "made_on": "2027-05-05", "time": "12:00"}
  ]
}
