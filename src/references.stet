// Finds the references that an entry is the first to name. One may be a mistyped name, which would
// pass as a sound instrument.
import ./calibration { Calibration }
import ./history { History }

// `certificate` is the first in its entry to use `reference`.
pub data FirstUse { reference: Text, certificate: Text }

pub fn FirstUse.warning(self) -> Text {
  "the reference \"{@reference}\" of certificate {@certificate} is new, so check its spelling"
}

// Returns the first use of each reference that no row has as its instrument, in the entry's order.
pub fn from_outside(entry: [Calibration]) -> List<FirstUse> {
  var seen = Set<Str>(), uses = List<FirstUse>()
  for each in entry { seen.add(each.instrument) }
  for each in entry {
    if seen.add(each.reference) {
      uses.push(FirstUse { reference: each.reference, certificate: each.certificate })
    }
  }

  uses
}

// Keeps those whose reference no stored calibration names.
pub fn unknown_to(edit history: History, take uses: List<FirstUse>) -> List<FirstUse> {
  // The names are looked up in the indexes' order, so that no page has to be read twice.
  var names = uses.map(each => each.reference[..]), known = Set<Text>()
  names.sort()
  for name in names {
    if history.knows(name) { known.add(name) }
  }

  uses.retain(each => not known.has(each.reference))
  uses
}
