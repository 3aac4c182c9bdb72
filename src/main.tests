// These tests run the real main against a fake server that has the files in example/.
import server/scenarios {
  Behavior, CommandResult, FakeResponse, PeerRequest, Peers, peer_address, read_file, run_command,
  set_peer, set_peer_behavior, write_file,
}

const example_files = embed "../example/"

shared type FileServer { files: Map<Text, Text>, fetched: List<Text> = [] }

FileServer is Peers {
  fn respond(edit self, request: PeerRequest) -> FakeResponse {
    name = request.route[1..].join("/")
    @fetched.push(name)
    FakeResponse { body: @files.get(name) else return FakeResponse { status: 404 } }
  }
}

fn example_server() -> FileServer {
  FileServer { files: Map.of(example_files, ((name, bytes)) => (Text(name), bytes.utf8_lossy())) }
}

with scenarios
with Peers = example_server()

fn with_tool(scene: fn()) { scenarios.run(main, autostart: false, scene) }

fn run_as_of(date: Str, more: Str = "") -> CommandResult {
  run_command("--source {peer_address("source")} --as-of {date} {more}")
}

// Returns the values of one series, or the status where there's none, with a | at each break.
fn series(run: CommandResult, name: Str) -> Text {
  rows = run.stdout.lines().map(line => line.split(',').list()).filter(cells => cells[0] == name)
  words = rows.map(cells => {
    "{if cells[4] == "break" { "|" } else { "" }}{if cells[3] == "ok" { cells[2] } else { cells[3] }}"
  })

  words.join(" ")
}

test "the example's editions are spliced" {
  with_tool(() => {
    run = run_as_of("2009-03-31")
    expect run.exit_code == 0 and run.stderr == ""
    expect series(run, "mining") == "45 suppressed 75 76.25 80 80 75 78 81 79"
    expect series(run, "power") == "{"no_counterpart ".repeat(6)}60 62 64 65"
    expect series(run, "power & water") == "50 52 suppressed |82.5 85 87.5 90 93 97 suppressed"
  })
}

test "an earlier date leaves out a later revision and a later mapping, and fetches neither" {
  with_tool(() => {
    expect series(run_as_of("2008-11-30"), "mining") == "{"no_mapping ".repeat(6)}75 78 80"
    expect Peers.fetched
      == ["catalog.json", "tables/2002-09.csv", "tables/2006-09.csv", "tables/2008-09.csv"]
  })
}

test "an earlier date gives the industries and the prices of its own time" {
  with_tool(() => {
    expect series(run_as_of("2008-09-29"), "coal") == "0 9.6 12 11 10 9 8"
  })
}

test "--out gets what would have been printed" {
  with_tool(() => {
    expect run_as_of("2009-03-31", "--out result.csv") == CommandResult {}
    expect read_file("result.csv") == run_as_of("2009-03-31").stdout
  })
}

test "each kind of failure has its exit code" {
  with_tool(() => {
    expect run_as_of("2002-09-29") == CommandResult {
      exit_code: 1,
      stderr: "longseries: no annual release was available on 2002-09-29\n",
    }

    expect run_as_of("2009-03-31", "--frequency monthly").exit_code == 1
    expect run_as_of("2009-02-30").exit_code == 2
    expect run_command("--source example --as-of 2009-03-31").exit_code == 2
    expect run_as_of("2009-03-31", "--out nowhere/result.csv").exit_code == 4

    set_peer("source", :down)
    expect run_as_of("2009-03-31").exit_code == 3
  })
}
