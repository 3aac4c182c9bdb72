// These tests run the real main against a fake server that has the files in example/.
import server/scenarios {
  Behavior, CommandResult, FakeResponse, PeerRequest, Peers, peer_address, read_file, run_command,
  set_peer, set_peer_behavior, write_file,
}

const example_files = embed "../example/"

shared type FileServer { files: Map<Text, Text>, fetched: List<Text> = [], failures_left: Size = 0 }

FileServer is Peers {
  fn respond(edit self, request: PeerRequest) -> FakeResponse {
    name = request.route[1..].join("/")
    @fetched.push(name)
    if @failures_left > 0 {
      @failures_left -= 1
      return FakeResponse { status: 500 }
    }

    FakeResponse { body: @files.get(name) else return FakeResponse { status: 404 } }
  }
}

fn example_server() -> FileServer {
  FileServer { files: Map.of(example_files, ((name, bytes)) => (Text(name), bytes.utf8_lossy())) }
}

with scenarios
with Peers = example_server()

fn with_tool(scene: fn()) { scenarios.run(main, autostart: false, scene) }

fn run_as_of(date: Str, more: Str = "") -> CommandResult {
  run_command("--source {peer_address("source")} --as-of {date} {more}")
}

// Returns the values of one series, or the status where there's none, with a | at each break.
fn series(run: CommandResult, name: Str) -> Text {
  rows = run.stdout.lines().map(line => line.split(',').list()).filter(cells => cells[0] == name)
  words = rows.map(cells => {
    "{if cells[4] == "break" { "|" } else { "" }}{if cells[3] == "ok" { cells[2] } else { cells[3] }}"
  })

  words.join(" ")
}

test "the example's editions are spliced" {
  with_tool(() => {
    run = run_as_of("2009-03-31")
    expect run.exit_code == 0 and run.stderr == ""
    expect series(run, "mining") == "45 suppressed 75 76.25 80 80 75 78 81 79"
    expect series(run, "power") == "{"no_counterpart ".repeat(6)}60 62 64 65"
    expect series(run, "power & water") == "50 52 suppressed |82.5 85 87.5 90 93 97 suppressed"
  })
}

test "an earlier date leaves out a later revision and a later mapping, and fetches neither" {
  with_tool(() => {
    expect series(run_as_of("2008-11-30"), "mining") == "{"no_mapping ".repeat(6)}75 78 80"
    expect Peers.fetched
      == ["catalog.json", "tables/2002-09.csv", "tables/2006-09.csv", "tables/2008-09.csv"]
  })
}

test "an earlier date gives the industries and the prices of its own time" {
  with_tool(() => {
    expect series(run_as_of("2008-09-29"), "coal") == "0 9.6 12 11 10 9 8"
  })
}

test "--out gets what would have been printed" {
  with_tool(() => {
    expect run_as_of("2009-03-31", "--out result.csv") == CommandResult {}
    expect read_file("result.csv") == run_as_of("2009-03-31").stdout
  })
}

test "each kind of failure has its exit code" {
  with_tool(() => {
    expect run_as_of("2002-09-29") == CommandResult {
      exit_code: 1,
      stderr: "longseries: no annual release was available on 2002-09-29\n",
    }

    expect run_as_of("2009-03-31", "--frequency monthly").exit_code == 1
    expect run_as_of("2009-02-30").exit_code == 2
    expect run_command("--source example --as-of 2009-03-31").exit_code == 2
    expect run_as_of("2009-03-31", "--out nowhere/result.csv").exit_code == 4

    set_peer("source", :down)
    expect run_as_of("2009-03-31").exit_code == 3
  })
}

// ## Later publications

type Later = revision | new_edition | new_mapping | malformed

// Puts an entry at the start of a list in the catalog, with a file that would change the result.
fn FileServer.publish(edit self, later: Later, id: Str, date: Str) {
  release = `"classification": "sic07", "frequency": "annual"`
  (list, members): (Str, Text) = match later {
    :revision => ("releases", `"edition": "base-2006", "base_year": 2006, ` + release)
    :new_edition => ("releases", `"edition": "base-2010", "base_year": 2010, ` + release)
    :new_mapping => ("mappings", `"from": "sic07", "to": "sic92"`)
    :malformed => ("releases", `"frequency": "weekly", "base_year": null`)
  }

  opening = "\"{list}\": ["
  entry = "\{\"id\": \"{id}\", \"published\": \"{date}\", {members}\},"
  @files["catalog.json"] = @files["catalog.json"].replace(opening, opening + entry)
  @files["tables/{id}.csv"] = "industry,period,value\nmining,1980,1\nmining,2005,2\nnew,2020,3\n"
  @files["mappings/{id}.csv"] = "from,to\nmining,coal\n"
}

test "a publication changes the result from its own day on, and never before" {
  later = each(Later.all)
  with_tool(() => {
    before = run_as_of("2009-04-01")
    Peers.publish(later, "later", "2009-04-02")
    expect run_as_of("2009-04-01") == before
    expect not Peers.fetched.any(name => name.contains("later"))
    expect run_as_of("2009-04-02") != before
  })
}

// ## A server that goes wrong

test "whatever fails, the output is the whole result or is left alone" {
  with_tool(() => {
    whole = run_as_of("2009-03-31").stdout
    write_file("result.csv", "earlier")
    run = simulate(() => run_as_of("2009-03-31", "--out result.csv"))
    saved = read_file("result.csv")
    expect saved == whole or (run.exit_code != 0 and saved == "earlier")
  })
}

test "a file that can't be had or read fails the run, with nothing printed" {
  (path, name) = each(
    ("/catalog.json", "the catalog"),
    ("/tables/2002-09.csv", "release 2002-09"),
    ("/tables/2009-03.csv", "release 2009-03"),
    ("/mappings/sic92-sic07.csv", "mapping sic92-sic07"),
  )
  behavior = each(
    Behavior { path, response: :status(404) },
    Behavior { path, response: :status(503) },
    Behavior { path, response: :status(206) },
    Behavior { path, response: :drop },
    Behavior { path, body: "" },
    Behavior { path, body: "<html>\nDown for maintenance\n</html>" },
  )
  with_tool(() => {
    _ = peer_address("source")
    set_peer_behavior("source", behavior)
    run = run_as_of("2009-03-31")
    expect run.exit_code == 3 and run.stdout == ""
    expect run.stderr.contains("longseries: can't use {name}: ")
  })
}

test "a call is tried three times" {
  with_tool(() => {
    whole = run_as_of("2009-03-31")
    Peers.stumble(2)
    expect run_as_of("2009-03-31") == whole
    Peers.stumble(3)
    expect run_as_of("2009-03-31").exit_code == 3
  })
}

test "a redirect is followed below the source, and no further" {
  (location, exit_code) = each(("/archive/moved.json", 0), ("/moved.json", 3))
  with_tool(() => {
    Peers.move_to_archive()
    address = peer_address("source")
    set_peer_behavior("source", Behavior {
      path: "/archive/catalog.json",
      response: :status(302),
      headers: [("location", location)],
    })

    expect run_command("--source {address}/archive --as-of 2009-03-31").exit_code == exit_code
    expect not Peers.fetched.has("moved.json")
  })
}

test "an id can't lead out of its folder" {
  with_tool(() => {
    Peers.publish(:revision, "../../private", "2009-01-01")
    expect run_as_of("2009-03-31").exit_code == 3
    expect not Peers.fetched.any(name => name.contains("private"))
  })
}

test "a damaged file gives a result or a refusal" (file: u8, position: u16, byte: u8?) {
  with_tool(() => {
    Peers.damage(file, position, byte)
    run = run_as_of("2009-03-31")
    expect run.exit_code == 0 or (run.exit_code == 3 and run.stdout == "")
  })
}

fn FileServer.stumble(edit self, calls: Size) { @failures_left = calls }

// Puts the files in a folder, with a copy of the catalog both inside it and outside.
fn FileServer.move_to_archive(edit self) {
  catalog = @files["catalog.json"]
  @files = Map.of(@files.entry_list(), entry => ("archive/{entry.key}", entry.value))
  @files["archive/moved.json"] = catalog
  @files["moved.json"] = catalog
}

// Changes one byte of a file, or cuts the file there.
fn FileServer.damage(edit self, file: u8, position: u16, byte: u8?) {
  name = @files.keys()[Int(file) % @files.size]
  var bytes = copy @files[name].bytes
  at = Int(position) % bytes.size
  if byte is some(new_byte) { bytes[at] = new_byte } else { bytes.truncate(at) }
  @files[name] = bytes.utf8_lossy()
}
