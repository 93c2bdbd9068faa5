import ./event { place_text, second }
import ./ranking { rank }
import ./replay { Replay }
import ./verdict { Verdict }

fn verdicts(replay: Replay) -> List<(Text, Verdict)> {
  rank(replay.ledger, :whole_run).map(
    finding => (
      copy place_text(replay.ledger.places.key_at(finding.place)).cut('.').0,
      finding.verdict,
    )
  )
}

test "each place in the demo gets the verdict that it was made to show" {
  var service = Service.new(), replay = Replay.new(30 * second)
  replay.push(service.run(950))
  expect verdicts(replay) == [
    ("session", :leak),
    ("pool", :warming),
    ("report", :burst),
    ("cache", :healthy),
    ("http", :healthy),
    ("config", :bedrock),
  ]
  expect replay.skipped is none and replay.ledger.missed_releases == 0
  expect replay.ledger.unmatched_from("plugin.c:66 unload") == 2
}

test "after its first five minutes, the demo's leak is always first, and the only one" {
  var service = Service.new(), replay = Replay.new(30 * second)
  replay.push(service.run(300))
  for _ in 0..200 {
    replay.push(service.run(19))
    ranked = verdicts(replay)
    expect ranked[0] == ("session", :leak) and ranked[1].1 != :leak
  }
}
