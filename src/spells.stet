// Works out when a disruption really began, since it may have been listed in parts.
import time { Date, DayNumber }
import ./excuses { Cause, Disruption }
import ./schedule { Code }
import ./soundness { began_on, was_going_on }

// One cause of disruption, as it bears on one airline and route.
data Exposure { cause: Cause, airline: Code, route: Code }

// Days on which a cause went on without a break, in however many parts it was listed.
data Spell { from: DayNumber, to: DayNumber } where from <= to

// The season's disruptions. It remembers their spells, since thousands of dates may ask for one.
pub type DisruptionLog { pub readonly listed: [Disruption], spells: Map<Exposure, List<Spell>> }
  claim every exposure, spells in @spells { are_spells_of(spells, exposure, @listed) }

pub fn DisruptionLog.new(listed: [Disruption]) -> DisruptionLog {
  DisruptionLog { listed, spells: Map() }
}

// They cover just the days on which the cause went on.
spec fn are_spells_of(spells: [Spell], exposure: Exposure, disruptions: [Disruption]) -> Bool {
  are_apart(spells) and every day: Int {
    is_within(day, spells)
      == was_going_on(day, exposure.cause, exposure.airline, exposure.route, disruptions)
  }
}

spec fn is_within(day: Int, spells: [Spell]) -> Bool {
  any spell in spells { spell.from <= day <= spell.to }
}

// They're in order, with at least a day between each two.
spec fn are_apart(spells: [Spell]) -> Bool {
  every at, spell in spells {
    every earlier in 0..at { spells[earlier].to + 1 < spell.from }
  }
}

fn spells_of(exposure: Exposure, disruptions: [Disruption]) -> List<Spell> {
  claim are_spells_of(result, exposure, disruptions)

  var parts = List<Spell>()
  for at, other in disruptions {
    invariant every day: Int {
      is_within(day, parts)
        == was_going_on(day, exposure.cause, exposure.airline, exposure.route, disruptions[..at])
    }

    if other.cause == exposure.cause and other.includes(exposure.airline, exposure.route) {
      parts.push(Spell { from: other.from.day_number(), to: other.to.day_number() })
    }
  }

  joined(parts)
}

// Joins the parts that overlap or are back to back.
fn joined(parts: [Spell]) -> List<Spell> {
  claim are_apart(result)
  claim every day: Int { is_within(day, result) == is_within(day, parts) }

  in_order = parts.sorted_by(spell => spell.from)
  var spells = List<Spell>()
  for at, next in in_order {
    invariant at == in_order.size or every spell in spells { spell.from <= in_order[at].from }
    invariant every day: Int { is_within(day, spells) == is_within(day, in_order[..at]) }

    if edit spells.last() is some(last) and next.from <= last.to + 1 {
      last.to = max(last.to, next.to)
    } else {
      spells.push(next)
    }
  }

  spells
}

// The first day of the earliest disruption that this one continues, through any number of parts,
// for a date with this airline and route. It's the disruption's own if it continues none.
pub fn DisruptionLog.first_day(
  edit self,
  disruption: Disruption,
  airline: Code,
  route: Code,
) -> Date {
  claim began_on(result, disruption, airline, route, @listed)

  exposure = Exposure { cause: disruption.cause, airline, route }
  spells = @spells.get_or_insert_by(exposure, () => spells_of(exposure, @listed))
  day_before = disruption.from.day_number() - 1
  continued =
    spells.first_where(spell => spell.from <= day_before <= spell.to) else return disruption.from
  Date.from_day_number(continued.from)
}
