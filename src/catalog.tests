fn release(id: Str, published: Str, frequency: Str = "annual") -> Text {
  """
    \{"id": "{id}", "published": "{published}", "frequency": "{frequency}",
    "edition": "e", "base_year": 2015, "classification": "new"\}
    """
}

fn mapping(id: Str, published: Str, from: Str = "old", to: Str = "new") -> Text {
  "\{\"id\": \"{id}\", \"published\": \"{published}\", \"from\": \"{from}\", \"to\": \"{to}\"\}"
}

// Returns the ids of all that's selected.
fn selected(as_of: Str, releases: [Text], mappings: [Text] = []) -> Text {
  text = "\{\"releases\": [{releases.join(",")}], \"mappings\": [{mappings.join(",")}]\}"
  selection = select(text, Date.read(as_of) else panic("that's a date"), :annual)
  ids = selection.releases.map(entry => entry.id) + selection.mappings.map(entry => entry.id)
  ids.join(" ")
}

test "a release is available from the day of its publication" {
  releases = [release("b", "2020-06-30"), release("a", "2019-01-01")]
  expect selected("2018-12-31", releases) == ""
  expect selected("2020-06-29", releases) == "a"
  expect selected("2020-06-30", releases) == "a b"
  expect selected("9999-12-31", releases) == "a b"
}

test "releases of one day are in the order of their ids" {
  expect selected("2020-01-01", [release("b", "2020-01-01"), release("a", "2020-01-01")]) == "a b"
}

test "releases of another frequency are left out" {
  releases = [release("a", "2020-01-01"), release("q", "2020-01-01", "quarterly")]
  expect selected("2020-01-01", releases) == "a"
}

test "a mapping is replaced by a later one in either direction, once that's available" {
  mappings = [
    mapping("second", "2015-01-01", from: "new", to: "old"),
    mapping("first", "2010-01-01"),
    mapping("other", "2012-01-01", from: "oldest", to: "old"),
  ]
  expect selected("2009-12-31", [], mappings) == ""
  expect selected("2014-12-31", [], mappings) == "first other"
  expect selected("2015-01-01", [], mappings) == "other second"
}

test "of two mappings of one day, the one with the later id is in force" {
  (first, second) = each(("10", "9"), ("9", "10"))
  mappings = [mapping(first, "2010-01-01"), mapping(second, "2010-01-01")]
  expect selected("2010-01-01", [], mappings) == "9"
}

test "a mapping's id can't be used twice, once both are available" {
  mappings = [mapping("m", "2010-01-01"), mapping("m", "9999-12-31", from: "oldest", to: "old")]
  expect selected("9999-12-30", [], mappings) == "m"
  expect selected("9999-12-31", [], mappings) fails Invalid { .. }
}

test "a faulty entry only matters once it's available" {
  faulty = each(`{"published": "2021-01-01", "id": 7}`, release("a", "2021-01-01"))
  releases = [release("a", "2020-01-01"), faulty]
  expect selected("2020-12-31", releases, [mapping("m", "2021-01-01", "new", "new")]) == "a"
  expect selected("2021-01-01", releases) fails Invalid { .. }
}

test "nothing but its date is read of a later entry" {
  members: Text = each(
    `"id": "a", "id": "b"`,
    `"id": "\ud800", "\ud800": 1`,
    `"base_year": 1e999999`,
    "\"notes\": {"[".repeat(500)}{"]".repeat(500)}",
  )
  later: Text = "\{{members}, \"published\": \"9999-12-31\"\}"
  expect selected("9999-12-30", [later, release("a", "2020-01-01")], [later]) == "a"
}

test "a mapping from a classification to itself is refused" {
  expect selected("2021-01-01", [], [mapping("m", "2021-01-01", "new", "new")]) fails Invalid { .. }
}

test "an entry with no readable date is refused, since it may have been available" {
  expect selected("2020-01-01", [each(`{"id": "a"}`, release("a", "2021-02-30"))]) fails Invalid {
    ..,
  }
}
