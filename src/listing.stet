// The policy's lists of items and of grounds, which the journal may name in any case.
import unicode
import ./policy { Name }

// A name could match two entries that differ only by case, so those are a repeat.
pub type Listing = Set<Name>
  where has_no_repeat(it), "has an entry that appears twice, apart from its case"

// Unicode's full case folding. It's normalized too, since folding can take an accent apart.
fn caseless(name: Name) -> Text { unicode.name_key(Str(name)) }

pub spec fn matches(name: Name, entry: Name) -> Bool {
  opaque
  caseless(name) == caseless(entry)
}

pub spec fn mentions(names: [Name], entry: Name) -> Bool { names.any(name => matches(name, entry)) }

pub spec fn names_an_entry(names: [Name], listing: Listing) -> Bool {
  any entry in listing { mentions(names, entry) }
}

pub spec fn mentioned(listing: Listing, names: [Name]) -> [Name] {
  claim every entry: Name {
    result.has(entry) == (listing.has(entry) and mentions(names, entry))
  }

  listing.keys().filter(entry => mentions(names, entry))
}

fn has_no_repeat(entries: Set<Name>) -> Bool {
  claim result == every one in entries {
    every other in entries { one == other or not matches(one, other) }
  }

  Set.of(entries.map(entry => caseless(entry))).size == entries.size
}

// The entry that this name stands for, as the policy spells it.
pub fn entry_for(listing: Listing, name: Name) -> Name? {
  claim every entry: Name {
    (result == entry) == (listing.has(entry) and matches(name, entry))
  }

  if listing.has(name) { return name }
  wanted = caseless(name)
  for entry in listing {
    if caseless(entry) == wanted { return entry }
  }

  none
}

// The entries that these names stand for, each once and in the order first named.
pub fn entries_for(listing: Listing, names: [Name]) -> List<Name> {
  claim every entry: Name {
    result.has(entry) == (listing.has(entry) and mentions(names, entry))
  }

  claim result.is_empty() == not names_an_entry(names, listing)

  Set.of(names.filter_map(name => entry_for(listing, name))).keys()
}

pub fn are_all_listed(listing: Listing, names: [Name]) -> Bool {
  claim result == every name in names {
    any entry in listing { matches(name, entry) }
  }

  names.all(name => entry_for(listing, name) is not none)
}
