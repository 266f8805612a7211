// Finds the time zone that a report goes by.
import system
import tzdata
import zone { UnknownZone, Zone }

// With no name, it's the machine's own zone. The machine's rules come first, so that a name means
// the same here as in TZ. The program's copy is for a machine that has none.
pub fn find(name: Str?) -> Zone {
  if name is some(given) {
    return zone.parse_tzif(system.time_zone_named(given)) else built_in(given)
  }

  zone.local(system.time_zone()) catch e { built_in(e.setting) }
}

fn built_in(name: Str) -> Zone { tzdata.load(name) else fail UnknownZone { setting: name } }
