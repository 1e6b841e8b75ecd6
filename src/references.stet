// Finds the references that an entry is the first to name. One may be a mistyped name, which would
// pass as a sound instrument.
import ./blocks
import ./calibration { Calibration }
import ./history { History }

// `certificate` is the first in its entry to use `reference`.
pub data FirstUse { reference: Text, certificate: Text }

pub fn FirstUse.warning(self) -> Text {
  "the reference \"{@reference}\" of certificate {@certificate} is new, so check its spelling"
}

// Returns the first use of each reference that no row has as its instrument, in the entry's order.
pub fn from_outside(entry: [Calibration]) -> List<FirstUse> {
  claim result == first_uses(entry, entry.size)

  var seen = Set<Str>(), uses = List<FirstUse>()
  for each in entry { seen.add(each.instrument) }
  for done, each in entry {
    invariant uses == first_uses(entry, done)
    invariant every name: Text {
      seen.has(name)
        == ((any row in entry { row.instrument == name })
          or any i in 0..done { entry[i].reference == name })
    }

    if seen.add(each.reference) {
      uses.push(FirstUse { reference: each.reference, certificate: each.certificate })
    }
  }

  uses
}

// Those that are among the entry's first `count` rows.
spec fn first_uses(entry: [Calibration], count: Int) -> [FirstUse] {
  decreases count

  last = entry.get(count - 1) else return []
  is_first = (every row in entry { row.instrument != last.reference })
    and every i in 0..count - 1 { entry[i].reference != last.reference }
  first_uses(entry, count - 1)
    + if is_first {
      [FirstUse { reference: last.reference, certificate: last.certificate }]
    } else {
      []
    }
}

// Keeps those whose reference no standing calibration names.
pub fn unknown_to(edit history: History, take uses: List<FirstUse>) -> List<FirstUse> {
  claim if succeeds { blocks.load never failed }
  claim every standing: List<Calibration> {
    if succeeds and history.agrees_with(standing) {
      result == uses.filter(each => not standing.any(known => known.mentions(each.reference)))
    }
  }

  // The names are looked up in the indexes' order, so that no page has to be read twice.
  var names = uses.map(each => each.reference[..]), known = Set<Text>()
  names.sort()
  for done, name in names {
    invariant every standing: List<Calibration> {
      if history.agrees_with(standing) {
        every other: Text {
          known.has(other)
            == (names[..done].has(other) and standing.any(each => each.mentions(other)))
        }
      }
    }

    if history.knows(name) { known.add(name) }
  }

  prove every standing: List<Calibration> {
    if history.agrees_with(standing) {
      every each in uses {
        known.has(each.reference) == standing.any(row => row.mentions(each.reference))
      }
    }
  }

  uses.retain(each => not known.has(each.reference))
  uses
}
