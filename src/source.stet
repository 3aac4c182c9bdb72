// The server that publishes the releases.
import time { Date }
import web
import ./catalog { Invalid, Mapping, Release, Selection }
import ./edition { Editions }
import ./history { History }
import ./industries { Concordance }
import ./period { Frequency }

pub type Server { api: web.Client }

// A file that didn't arrive, or that makes no sense.
pub data BadFile { file: Text, reason: Text }

pub data NoRelease {}

const max_file_bytes = 1 << 30

// Every call only reads, so one that fails can be made again.
pub fn at(url: Url) -> Server {
  retry = web.Retry { max_attempts: 3, statuses: [429, 500, 502, 503, 504], retry_truncated: true }
  Server { api: web.Client { site: web.site(url), timeout: 2m, retry } }
}

// Fetches all that was available on the date. One bad file fails the whole call, since a history
// without that file would look complete.
pub fn Server.history(self, as_of: Date, frequency: Frequency) -> History {
  claim before Server.add_release(_, _, release) { release.published <= as_of }
  claim before Server.concordance(_, mapping) { mapping.published <= as_of }
  claim before catalog.select(_, date, wanted) { date == as_of and wanted == frequency }

  // Each selected file is read once, in order, and no history is made unless they all could be.
  claim before Server.add_release(_, _, release) {
    last Server.selection returned chosen
      and chosen.releases.get(Server.add_release.calls.size) == release
  }

  claim before Server.concordance(_, mapping) {
    last Server.selection returned chosen
      and chosen.mappings.get(Server.concordance.calls.size) == mapping
  }

  claim before History.new(_, concordances) {
    last Server.selection returned chosen
      and Server.add_release.calls.size == chosen.releases.size
      and Server.concordance.calls.size == chosen.mappings.size
      and concordances.size == chosen.mappings.size
  }

  claim if succeeds {
    web.Client.request never failed and Editions.add never failed and Concordance.parse never failed
  }

  claim if succeeds {
    Server.add_release never failed and Server.concordance never failed
  }

  claim never uses network except [Server.selection, Server.add_release, Server.concordance]

  selection = @selection(as_of, frequency)
  if selection.releases.is_empty() { fail NoRelease {} }

  // Taking one table at a time lets each release's figures replace the last one's in memory.
  var editions = Editions.new()
  for release in selection.releases { @add_release(edit editions, release) }

  var concordances = List<Concordance>()
  for mapping in selection.mappings { concordances.push(@concordance(mapping)) }

  History.new(editions.newest_first(), concordances)
}

fn Server.selection(self, as_of: Date, frequency: Frequency) -> Selection {
  claim if succeeds { last catalog.select returned chosen and result == chosen }

  @read("/catalog.json", "the catalog", text => catalog.select(text, as_of, frequency))
}

fn Server.add_release(self, edit editions: Editions, release: Release) {
  claim before Editions.add(_, added, _) { added == release }
  claim if succeeds { Editions.add returned _ }

  @read("/tables/{release.id}.csv", "release {release.id}", text => editions.add(release, text))
}

fn Server.concordance(self, mapping: Mapping) -> Concordance {
  claim before Concordance.parse(parsed, _) { parsed == mapping }
  claim if succeeds { last Concordance.parse returned found and result == found }

  @read(
    "/mappings/{mapping.id}.csv",
    "mapping {mapping.id}",
    text => Concordance.parse(mapping, text),
  )
}

fn Server.read<T: Owned>(self, path: Url, file: Str, parse: fn(Str) -> T fails Invalid) -> T {
  // Only a whole file is used.
  claim if succeeds {
    last web.Client.request returned reply and reply.status == 200 and not reply.maybe_truncated
  }

  call = web.Request { max_body: max_file_bytes, decompress: true, max_redirects: 5 }
  response = @api.request(path, call) catch e {
    fail BadFile { file, reason: e.operator_message() }
  }

  // Any other success, such as 206, isn't the whole file.
  if response.status != 200 {
    fail BadFile { file, reason: "the status is {response.status}" }
  }

  // A table that broke off between two lines, or inside a number, would still be valid CSV.
  if response.maybe_truncated {
    fail BadFile { file, reason: "it came with no length, so it may have been cut short" }
  }

  text = response.text() catch e { fail BadFile { file, reason: e.operator_message() } }
  parse(text) catch e { fail BadFile { file, reason: e.reason } }
}
