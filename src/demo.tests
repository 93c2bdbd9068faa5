import ./app { App, Turn }
import ./event { place_text, second }
import ./ranking { rank }
import ./replay { Replay }
import ./stacks { Stacks }
import ./verdict { Verdict }

fn verdicts(replay: Replay) -> List<(Text, Verdict)> {
  rank(replay.ledger, :whole_run).map(
    finding => (
      copy place_text(replay.ledger.places.key_at(finding.place)).cut('.').0,
      finding.verdict,
    )
  )
}

test "each place in the demo gets the verdict that it was made to show" {
  var service = Service.new(), replay = Replay.new(30 * second)
  replay.push(service.run(950))
  expect verdicts(replay) == [
    ("session", :leak),
    ("pool", :warming),
    ("report", :burst),
    ("cache", :healthy),
    ("http", :healthy),
    ("config", :bedrock),
  ]
  expect replay.skipped is none and replay.ledger.missed_releases == 0
  expect replay.ledger.unmatched_from("plugin.c:66 unload") == 2
}

test "after its first five minutes, the demo's leak is always first, and the only one" {
  var service = Service.new(), replay = Replay.new(30 * second)
  replay.push(service.run(300))
  for _ in 0..200 {
    replay.push(service.run(19))
    ranked = verdicts(replay)
    expect ranked[0] == ("session", :leak) and ranked[1].1 != :leak
  }
}

fn leaks(app: App) -> List<Text> {
  app.findings.filter(finding => finding.verdict is :leak).map(finding => app.row_label(finding))
}

test "with stacks, the demo's only leak is its wrapper, and then one of that wrapper's callers" {
  var service = Service.new(has_stacks: true), app = App.new(["the demo"], 30 * second, Stacks {})
  for seconds in [300] + List.filled(50, 19) {
    app.update((edit replay) => {
      replay.push(service.run(seconds))
      Turn { has_changed: true, reading: :caught_up }
    })

    expect leaks(app) == ["util.c:8 xmalloc"]
    app.open_row()
    expect leaks(app) == ["session.c:77 open_session"] and app.findings.size == 3
    app.close_row()
  }

  expect app.replay.skipped is none and app.replay.ledger.unmatched_from("plugin.c:66 unload") == 3
}
