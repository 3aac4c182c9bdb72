// Reads the server's catalog, and selects what was available on a date.
import json { Json, RawJson }
import time { Date }
import ./period { Frequency }

pub type Name = Text where not it.is_empty(), "can't be empty"

// One publication of an edition's figures. An edition keeps its base year and its classification.
pub data Release is Json {
  id: Name,
  published: Date,
  edition: Name,
  base_year: Int,
  classification: Name,
  frequency: Frequency,
}

// One publication of the links between the industries of two classifications.
pub data Mapping is Json { id: Name, published: Date, from: Name, to: Name }
  where from != to, "a mapping joins two different classifications"

// Both lists are in order of publication.
pub type Selection {
  pub readonly as_of: Date,
  pub readonly releases: List<Release>,
  pub readonly mappings: List<Mapping>,
}
  claim every release in @releases { release.published <= @as_of }
  claim every mapping in @mappings { mapping.published <= @as_of }

pub data Invalid { reason: Text }

// An entry stays unread, apart from its date, until it's known to be available. Otherwise a later
// entry that's malformed, or in a later format, would spoil a run for an earlier date.
data Catalog is Json { releases: List<RawJson>, mappings: List<RawJson> = [] }
data Dated is Json { published: Date }

pub fn select(catalog_json: [u8], as_of: Date, frequency: Frequency) -> Selection {
  claim if succeeds { result.as_of == as_of }

  catalog = json.decode<Catalog>(catalog_json) catch e { fail Invalid { reason: "{e}" } }

  var releases = List<Release>()
  for index, entry in catalog.releases {
    published = read_entry<Dated>(entry, "releases", index).published
    if published > as_of { continue }
    releases.push(Release { ..read_entry<Release>(entry, "releases", index), published })
  }

  var mappings = List<Mapping>()
  for index, entry in catalog.mappings {
    published = read_entry<Dated>(entry, "mappings", index).published
    if published > as_of { continue }
    mappings.push(Mapping { ..read_entry<Mapping>(entry, "mappings", index), published })
  }

  refuse_repeats(releases.map(release => release.id))
  refuse_repeats(mappings.map(mapping => mapping.id))

  // The id settles a tie, since the catalog's own order may change when it grows.
  releases.sort_by(release => (release.published, release.id[..]))
  mappings.sort_by(mapping => (mapping.published, mapping.id[..]))
  Selection {
    as_of,
    releases: releases.filter(release => release.frequency == frequency),
    mappings: mappings.filter(mapping => not mappings.any(other => other.replaces(mapping))),
  }
}

fn read_entry<T: Json + Owned>(entry: RawJson, list: Str, index: Int) -> T {
  entry.decode<T>() catch e { fail Invalid { reason: "{list}[{index}]: {e}" } }
}

fn refuse_repeats(ids: [Name]) {
  var seen = Set<Text>()
  for id in ids {
    if seen.has(id) { fail Invalid { reason: "the id {id} is used twice" } }
    seen.add(id)
  }
}

fn Mapping.replaces(self, other: Mapping) -> Bool {
  has_same_ends =
    (@from == other.from and @to == other.to) or (@from == other.to and @to == other.from)
  has_same_ends and (@published, @id[..]) > (other.published, other.id[..])
}
