// All that the coordinator supplies.
part consistency

import json { Json }
import time { Date }
import ./changes { Change }
import ./excuses { Disruption, Excuse, Policy }
import ./hand_backs { HandBack }
import ./matching { Windows }
import ./partners { Partners, are_partners_in, are_validly_paired, pair_up }
import ./problems { Problem, Record }
import ./punctuality { Pattern }
import ./repeats { check_flights, has_no_repeats }
import ./schedule { Flight, Id, Series }
import ./verdict { Threshold }

pub data Rules {
  hand_back_deadline: Date,  // the last day on which dates can be given back at no cost
  threshold: Threshold = Threshold {},
  windows: Windows = Windows {},
  wrong_time: Pattern = Pattern {},
  excuses: Policy = Policy {},
}

pub data Season {
  as_of: Moment,  // The records are complete up to this time.
  rules: Rules,
  series: List<Series>,
  flights: List<Flight>,
  hand_backs: List<HandBack> = [],
  disruptions: List<Disruption> = [],
  excuses: List<Excuse> = [],
  changes: List<Change> = [],
}

Rules is Json
Season is Json
