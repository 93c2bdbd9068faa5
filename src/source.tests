import io
import system { FakeDisk }

with Fs, Disk, FileInfo, FileControl = FakeDisk.new()

test "each line counts once, even if the disk fails while the log is read and rotated" {
  io.save("log", "0 alloc 1 1 a\n1 alloc 2 20 a\n".repeat(5000))
  var source = Source.log(Follower.open("log")), app = App.new("log", 0)
  simulate(() => source.read_into(edit app))

  io.rename("log", "log.1")
  io.save("log", "2 alloc 3 300 a\n")
  simulate(() => source.read_into(edit app))

  source.read_into(edit app)
  expect app.reading == :caught_up and app.replay.skipped is none
  expect app.replay.ledger.bytes == 321 and app.replay.ledger.missed_releases == 9998
  expect app.findings.map(finding => finding.evidence.bytes) == [321]
}
