// These tests run the real main against a fake partner, on a simulated network.
import json
import random
import server/scenarios {
  Behavior, CommandResult, FakeResponse, PeerRequest, Peers, checkpoint, peer_address, run_command,
  set_peer, set_peer_behavior, start_command,
}
import ./published { Printed, random_episode }

with scenarios

fn statement(day: Int, reads_json: Str, published_day: Int = 20) -> Text {
  json.object()
    .put("date", "2027-01-{day}")
    .put("published", "2027-01-{published_day}T09:00:00+09:00")
    .raw("reads", reads_json)
    .finish()
}

fn reply(weekly: [Text], lifetime: [Text]) -> Text {
  json.object()
    .put("released", "2027-01-10")
    .raw_list("weekly", weekly)
    .raw_list("lifetime", lifetime)
    .finish()
}

shared type FakePartner {}

FakePartner is Peers {
  fn respond(edit self, request: PeerRequest) -> FakeResponse {
    body: Text = match request.route {
      ["GET", "episodes"] => `{"episodes": ["tide-2", "moon-1"]}`
      ["GET", "episodes", "moon-1"] => reply(
        [statement(10, "900"), statement(10, "700", published_day: 11)],
        [statement(11, `"1,300"`)],
      )
      ["GET", "episodes", "tide-2"] => reply([statement(10, "900")], [statement(10, `"1.1K"`)])
      else => return FakeResponse { status: 404 }
    }

    FakeResponse { body }
  }
}

with Peers = FakePartner {}

fn with_partner(scene: fn()) {
  variables: [Str] = ["PARTNER_URL={peer_address("partner")}"]
  scenarios.run(main, autostart: false, settings: variables, scene)
}

const moon = "moon-1, released 2027-01-10\n  2027-01-10  900\n  2027-01-11  301 to 499\n"
const tide = """
  tide-2, released 2027-01-10
    contradiction: these figures can't all be true
      seven-day total for 2027-01-10: 900, published 2027-01-20T00:00:00.000Z
      lifetime count for 2027-01-10: 1.1K, published 2027-01-20T00:00:00.000Z
    2027-01-10  0 or more (provisional)

  """

test "it prints the episode that's named" {
  with_partner(() => {
    expect run_command("moon-1") == CommandResult { stdout: moon }
  })
}

test "it prints all episodes in the partner's order, and exits with 1 for a contradiction" {
  with_partner(() => {
    set_peer_behavior("partner", Behavior { path: "/episodes/tide-2", delay: 5s })
    expect run_command("") == CommandResult { exit_code: 1, stdout: tide + moon }
  })
}

test "--json prints a line for each episode" {
  with_partner(() => {
    run = run_command("--json")
    [first, second] = run.stdout.lines() else panic("there are two episodes")
    expect run.exit_code == 1
    expect first
      == `{"episode":"tide-2","released":"2027-01-10","provisional":true,"contradictions":[[`
        + `{"kind":"weekly","date":"2027-01-10","published":"2027-01-20T00:00:00.000Z",`
        + `"shown":"900"},`
        + `{"kind":"lifetime","date":"2027-01-10","published":"2027-01-20T00:00:00.000Z",`
        + `"shown":"1.1K"}]],"days":[{"date":"2027-01-10","min":0,"max":null}]}`
    expect second
      == `{"episode":"moon-1","released":"2027-01-10","provisional":false,"contradictions":[],`
        + `"days":[{"date":"2027-01-10","min":900,"max":900},`
        + `{"date":"2027-01-11","min":301,"max":499}]}`
  })
}

test "both forms print what the model finds for a random episode" {
  with_partner(() => {
    var rng = random.new(4), contradictory = 0
    for _ in 0..60 {
      random_one = random_episode(edit rng)
      set_peer_behavior("partner", Behavior { body: random_one.reply(edit rng) })
      as_json = run_command("--rounding down --json moon-1")
      printed = json.decode<Printed>(as_json.stdout)
      figures = random_one.figures()
      for named in printed.contradictions {
        expect named.all(figure => figures.has(figure)) and random_one.days_from(named) is none
      }

      unnamed = figures.filter(figure => not printed.contradictions.any(named => named.has(figure)))
      expect random_one.days_from(unnamed) == printed.days
      expect printed.provisional == (random_one.days_from(figures) is none)
      expect as_json.exit_code == if printed.provisional { 1 } else { 0 }
      expect run_command("--rounding down moon-1")
        == CommandResult { exit_code: as_json.exit_code, stdout: printed.lines().join("\n") + "\n" }
      if printed.provisional { contradictory += 1 }
    }

    expect 10 < contradictory < 50
  })
}

test "an episode keeps its place and its exit code, whichever batch it's fetched in" {
  (odd_one, text, exit_code) = each(("tide-2", tide, u8(1)), ("gone", "", u8(3)))
  before = each(0, 7, 8, 17)
  with_partner(() => {
    run = run_command("moon-1 ".repeat(before) + odd_one + " moon-1".repeat(17 - before))
    expect run.stdout == moon.repeat(before) + text + moon.repeat(17 - before)
    expect run.exit_code == exit_code
  })
}

test "knowing how the partner rounds narrows the ranges" {
  with_partner(() => {
    expect run_command("--rounding nearest moon-1").stdout.ends_with("  350 to 450\n")
    expect run_command("--rounding up moon-1").stdout.ends_with("  301 to 400\n")
    expect run_command("--significant-zeros moon-1").stdout.ends_with("  400\n")
    expect run_command("--rounding sideways").exit_code == 2
  })
}

test "an episode that can't be fetched doesn't stop the others" {
  with_partner(() => {
    run = run_command("gone .. tide-2")
    expect run.exit_code == 3 and run.stdout == tide
    expect run.stderr.contains("daily-reads: gone: ") and run.stderr.contains("404")
    expect run.stderr.contains("daily-reads: ..: ")
  })
}

test "a history that can't be read is refused, with the reason" {
  (body, reason) = each(
    (reply([], [statement(10, `"lots"`)]), `lifetime count for 2027-01-10: "lots"`),
    (reply([statement(22, "5")], []), "2027-01-22 was published before that day ended"),
    (reply([statement(10, "null")], []), "weekly[0].reads"),
    (reply([statement(10, "1.5")], []), "weekly[0].reads"),
    (reply([statement(10, "9223372036854775808")], []), "weekly[0].reads"),
    (reply([statement(32, "5")], []), "weekly[0].date"),
    (reply([], []).replace("weekly", "weeks"), "weekly"),
  )
  with_partner(() => {
    set_peer_behavior("partner", Behavior { body })
    run = run_command("moon-1")
    expect run.exit_code == 3 and run.stdout == ""
    expect run.stderr.contains(reason)
  })
}

test "a partner that's down is tried four times" {
  with_partner(() => {
    set_peer("partner", :status(503))
    since = checkpoint()
    run = run_command("")
    expect run.exit_code == 3 and run.stderr.contains("can't list the episodes")
    expect since.outgoing_calls("GET /episodes").size == 4
  })
}

test "a call may take 30 seconds, and one that's slower is tried four times" {
  (delay, stdout, exit_code, calls) = each((29s, moon, u8(0), 1), (31s, "", u8(3), 4))
  with_partner(() => {
    set_peer_behavior("partner", Behavior { delay })
    since = checkpoint()
    process = start_command("moon-1")
    expect process.wait_for_exit(3m) == exit_code and process.stdout() == stdout
    expect since.outgoing_calls("GET /episodes/moon-1").size == calls
  })
}

test "on a flaky network, an episode is either right or reported as missing" {
  with_partner(() => {
    set_peer("partner", :flaky(50))
    for _ in 0..40 {
      run = run_command("")
      expect ["", "{tide}", "{moon}", tide + moon].has(run.stdout)
      expect run.exit_code == if run.stdout == tide + moon { 1 } else { 3 }
    }
  })
}

test "it needs the partner's address" {
  scenarios.run(main, autostart: false, () => {
    expect run_command("")
      == CommandResult { exit_code: 2, stderr: "daily-reads: PARTNER_URL isn't set\n" }
  })
}

test "lost output makes the run incomplete" {
  with_partner(() => {
    process = start_command("moon-1")
    process.close_output()
    expect process.wait_for_exit(1m) == 3
  })
}
