// Reads the server's catalog, and selects what was available on a date.
import json { Json, RawJson }
import time { Date }
import ./period { Frequency }

pub type Name = Text where not it.is_empty(), "can't be empty"

// One publication of an edition's figures. An edition keeps its base year and its classification.
pub data Release is Json {
  id: Name,
  published: Date,
  edition: Name,
  base_year: Int,
  classification: Name,
  frequency: Frequency,
}

// One publication of the links between the industries of two classifications.
pub data Mapping is Json { id: Name, published: Date, from: Name, to: Name }
  where from != to, "a mapping joins two different classifications"

// Both lists are in order of publication.
pub type Selection {
  pub readonly as_of: Date,
  pub readonly releases: List<Release>,
  pub readonly mappings: List<Mapping>,
}
  claim every release in @releases { release.published <= @as_of }
  claim every mapping in @mappings { mapping.published <= @as_of }
  claim are_releases_in_order(@releases) and are_mappings_in_order(@mappings)

pub data Invalid { reason: Text }

// An entry stays unread, apart from its date, until it's known to be available. Otherwise a later
// entry that's malformed, or in a later format, would spoil a run for an earlier date.
data Catalog is Json { releases: List<RawJson>, mappings: List<RawJson> = [] }
data Dated is Json { published: Date }

pub fn select(catalog_json: [u8], as_of: Date, frequency: Frequency) -> Selection {
  claim if succeeds { result.as_of == as_of }

  // All that's available is selected, and only what's available can replace a mapping or be faulty.
  claim if succeeds and json.decode<Catalog>(catalog_json) returns catalog {
    has_frequency_of(result.releases, releases_on(catalog.releases, as_of), frequency)
      and has_latest_of(result.mappings, mappings_on(catalog.mappings, as_of))
  }

  claim succeeds
    == (json.decode<Catalog>(catalog_json) returns catalog and is_sound(catalog, as_of))

  catalog = json.decode<Catalog>(catalog_json) catch e { fail Invalid { reason: "{e}" } }
  releases = available_releases(catalog.releases, as_of)
  mappings = available_mappings(catalog.mappings, as_of)
  refuse_repeats(releases.map(release => release.id))
  refuse_repeats(mappings.map(mapping => mapping.id))
  Selection { as_of, releases: of_frequency(releases, frequency), mappings: in_force(mappings) }
}

// Two catalogs that differ only in entries dated after the day give the same selection, or both
// fail.
pub proof fn later_entries_change_nothing(
  one: [u8],
  other: [u8],
  as_of: Date,
  frequency: Frequency,
) {
  claim if json.decode<Catalog>(one) returns a
      and json.decode<Catalog>(other) returns b
      and identical(without_later(a.releases, as_of), without_later(b.releases, as_of))
      and identical(without_later(a.mappings, as_of), without_later(b.mappings, as_of))
      and select(one, as_of, frequency) returns selection {
    select(other, as_of, frequency) == selection
  }
}

fn available_releases(entries: [RawJson], as_of: Date) -> List<Release> {
  claim if succeeds { identical(result, releases_on(entries, as_of)) }

  claim succeeds == are_releases_readable(entries, as_of)
  claim if succeeds {
    every release in result { release.published <= as_of }
  }

  var releases = List<Release>()
  for index, entry in entries {
    invariant releases == releases_on(entries[..index], as_of)
    invariant every done in entries[..index] {
      is_later(done, as_of) or release_in(done) is not none
    }

    published = read_entry<Dated>(entry, "releases", index).published
    prove date_in(entry) == published
    if published > as_of { continue }
    releases.push(Release { ..read_entry<Release>(entry, "releases", index), published })
    prove release_in(entry) == releases.last()
  }

  releases
}

fn available_mappings(entries: [RawJson], as_of: Date) -> List<Mapping> {
  claim if succeeds { identical(result, mappings_on(entries, as_of)) }

  claim succeeds == are_mappings_readable(entries, as_of)
  claim if succeeds {
    every mapping in result { mapping.published <= as_of }
  }

  var mappings = List<Mapping>()
  for index, entry in entries {
    invariant mappings == mappings_on(entries[..index], as_of)
    invariant every done in entries[..index] {
      is_later(done, as_of) or mapping_in(done) is not none
    }

    published = read_entry<Dated>(entry, "mappings", index).published
    prove date_in(entry) == published
    if published > as_of { continue }
    mappings.push(Mapping { ..read_entry<Mapping>(entry, "mappings", index), published })
    prove mapping_in(entry) == mappings.last()
  }

  mappings
}

// The id settles a tie, since the catalog's own order may change when it grows.
fn of_frequency(take releases: List<Release>, frequency: Frequency) -> List<Release> {
  proved require releases.all_distinct(release => release.id)
  claim has_frequency_of(result, old releases, frequency)
  claim are_releases_in_order(result)

  releases.sort_by(release => (release.published, release.id[..]))
  releases.filter(release => release.frequency == frequency)
}

fn in_force(take mappings: List<Mapping>) -> List<Mapping> {
  proved require mappings.all_distinct(mapping => mapping.id)
  claim has_latest_of(result, old mappings)
  claim are_mappings_in_order(result)

  mappings.sort_by(mapping => (mapping.published, mapping.id[..]))
  mappings.filter(mapping => not mappings.any(other => other.replaces(mapping)))
}

fn read_entry<T: Json + Owned>(entry: RawJson, list: Str, index: Int) -> T {
  entry.decode<T>() catch e { fail Invalid { reason: "{list}[{index}]: {e}" } }
}

fn refuse_repeats(ids: [Name]) {
  claim succeeds == ids.all_distinct(id => id)

  var seen = Set<Text>()
  for at, id in ids {
    invariant every other: Text {
      seen.has(other) == any done in 0..at { ids[done] == other }
    }

    if seen.has(id) { fail Invalid { reason: "the id {id} is used twice" } }
    seen.add(id)
  }
}

fn Mapping.replaces(self, other: Mapping) -> Bool {
  has_same_ends =
    (@from == other.from and @to == other.to) or (@from == other.to and @to == other.from)
  has_same_ends and (@published, @id[..]) > (other.published, other.id[..])
}

// ## Terms for the claims

spec fn without_later(entries: [RawJson], as_of: Date) -> [RawJson] {
  entries.filter(entry => not is_later(entry, as_of))
}

spec fn is_later(entry: RawJson, as_of: Date) -> Bool {
  date_in(entry) is some(published) and published > as_of
}

fn date_in(entry: RawJson) -> Date? {
  entry.decode<Dated>().published catch _ { return none }
}

fn release_in(entry: RawJson) -> Release? {
  published = try date_in(entry)
  release = entry.decode<Release>() catch _ { return none }
  Release { ..release, published }
}

fn mapping_in(entry: RawJson) -> Mapping? {
  published = try date_in(entry)
  mapping = entry.decode<Mapping>() catch _ { return none }
  Mapping { ..mapping, published }
}

spec fn releases_on(entries: [RawJson], as_of: Date) -> [Release] {
  opaque
  without_later(entries, as_of).filter_map(entry => release_in(entry))
}

spec fn mappings_on(entries: [RawJson], as_of: Date) -> [Mapping] {
  opaque
  without_later(entries, as_of).filter_map(entry => mapping_in(entry))
}

spec fn are_releases_readable(entries: [RawJson], as_of: Date) -> Bool {
  every entry in entries { is_later(entry, as_of) or release_in(entry) is not none }
}

spec fn are_mappings_readable(entries: [RawJson], as_of: Date) -> Bool {
  every entry in entries { is_later(entry, as_of) or mapping_in(entry) is not none }
}

// Each entry that isn't later can be read, and has an id of its own.
spec fn is_sound(catalog: Catalog, as_of: Date) -> Bool {
  are_releases_readable(catalog.releases, as_of)
    and are_mappings_readable(catalog.mappings, as_of)
    and releases_on(catalog.releases, as_of).all_distinct(release => release.id)
    and mappings_on(catalog.mappings, as_of).all_distinct(mapping => mapping.id)
}

spec fn has_frequency_of(chosen: [Release], available: [Release], frequency: Frequency) -> Bool {
  every release: Release {
    chosen.has(release) == (available.has(release) and release.frequency == frequency)
  }
}

spec fn has_latest_of(chosen: [Mapping], available: [Mapping]) -> Bool {
  every mapping: Mapping {
    chosen.has(mapping)
      == (available.has(mapping) and not any other in available {
        is_between(other, mapping.from, mapping.to)
          and precedes(mapping.published, mapping.id, other.published, other.id)
      })
  }
}

spec fn is_between(mapping: Mapping, one: Name, other: Name) -> Bool {
  [mapping.from, mapping.to].has(one) and [mapping.from, mapping.to].has(other)
}

spec fn precedes(date: Date, id: Name, other_date: Date, other_id: Name) -> Bool {
  date < other_date or (date == other_date and id < other_id)
}

spec fn are_releases_in_order(releases: [Release]) -> Bool {
  every at, late in releases {
    every early in releases[..at] { precedes(early.published, early.id, late.published, late.id) }
  }
}

spec fn are_mappings_in_order(mappings: [Mapping]) -> Bool {
  every at, late in mappings {
    every early in mappings[..at] { precedes(early.published, early.id, late.published, late.id) }
  }
}
