import io
import system { FakeDisk }
import tasks

with Fs, Disk, FileInfo, FileControl = FakeDisk.new()

// Returns all that's new, with a bar where the file changed, and a > where the next log began.
fn Follower.drain(edit self) -> Text {
  var seen = ""
  loop {
    match @next() {
      :bytes(bytes) => seen.add(bytes.utf8_lossy())
      :comparing => {}
      :new_file => seen.add("|")
      :next_log => seen.add(">")
      :caught_up => return seen
    }
  }
}

fn following(contents: Str) -> Follower {
  run_as_written()
  io.save("log", contents)
  var follower = Follower.open(["log"])
  expect follower.drain() == contents
  follower
}

test "each byte is read once as the file grows" {
  var follower = following("0123456789".repeat(30_000))
  expect follower.drain() == "" and follower.progress() == 1.0
  io.open_to_write("log").add("more")
  expect follower.drain() == "more"
}

test "a file that was emptied and given other lines is read from its start, however long" {
  var follower = following("first\n")
  rewritten = each("2\n", "a second, longer one\n")
  file = io.open_to_write("log")
  file.resize(0)
  file.add(rewritten)
  expect follower.drain() == "|{rewritten}"
}

test "a renamed file is read to its end before its successor" {
  var follower = following("one\n")
  writer = io.open_to_write("log")
  io.rename("log", "log.1")
  expect follower.drain() == ""

  io.save("log", "")
  expect follower.drain() == ""

  writer.add("two\n")
  io.save("log", "three\n")
  expect follower.drain() == "two\n|three\n"
}

fn replace_log(contents: [u8]) {
  if each(true, false) {
    io.save("log", contents)
  } else {
    file = io.open_to_write("log")
    file.resize(0)
    file.add(contents)
  }
}

test "a replacement that differs in a single byte is read from its start" {
  old_log = "0123456789".repeat(30_000)
  var follower = following(old_log), new_log = concat([old_log, "more"])
  new_log[each(0, 150_000, 299_999)] = 'x'
  io.save("log", new_log)
  expect follower.drain() == "|{new_log.utf8_lossy()}"
}

test "a replacement that's only the start of what was read starts over after a still second" {
  var follower = following("one\ntwo\n")
  replace_log("one\n")
  expect follower.drain() == ""

  _ = tasks.sleep(900ms)
  io.open_to_write("log").add("t")
  expect follower.drain() == ""

  _ = tasks.sleep(900ms)
  expect follower.drain() == ""

  _ = tasks.sleep(100ms)
  expect follower.drain() == "|one\nt"
}

test "a new run that begins as the old one did is read as soon as it differs" {
  var follower = following("@@start\n1 alloc 1 5 a\n")
  replace_log("@@start\n")
  expect follower.drain() == ""

  io.open_to_write("log").add("2")
  expect follower.drain() == "|@@start\n2"
}

test "a log may be empty for any time before its copy comes" {
  var follower = following("one\n")
  io.open_to_write("log").resize(0)
  expect follower.drain() == ""

  _ = tasks.sleep(1h)
  expect follower.drain() == ""

  replace_log("one\ntwo\n")
  expect follower.drain() == "two\n"
}

test "a folder is refused" {
  run_as_written()
  io.make_folders("logs")
  expect Follower.open(["logs"]) fails io.Error { reason: :not_file, .. }
}

fn three_logs() -> Follower {
  run_as_written()
  io.save("log.2", "one\n")
  io.save("log.1", "two\n")
  io.save("log", "three\n")
  Follower.open(["log.2", "log.1", "log"])
}

test "logs are read in the order given, and each is closed for good when the next has lines" {
  var follower = three_logs()
  expect follower.drain() == "one\n>two\n>three\n" and Fs.open_count() == 1

  io.append_lines("log.1", "unseen\n")
  io.append_lines("log", "four\n")
  expect follower.drain() == "four\n"
}

test "a rotation at any point of the catching up neither loses a log nor repeats one" {
  var follower = three_logs()
  rest = ["one\n>two\n>three\n", ">two\n>three\n", "two\n>three\n", ">three\n", "three\n", ""]
  steps = each(0..6)
  for _ in 0..steps { _ = follower.next() }

  io.rename("log.1", "log.2")
  io.rename("log", "log.1")
  io.save("log", "four\n")
  expect follower.drain() == "{rest[steps]}|four\n"
}

fn following_older_log() -> Follower {
  run_as_written()
  io.save("log.1", "one\n")
  io.save("log", "")
  var follower = Follower.open(["log.1", "log"])
  expect follower.drain() == "one\n"
  follower
}

test "an older log is read to its end, and left for good, once a later one has something" {
  var follower = following_older_log()
  io.append_lines("log.1", "two\n")
  io.append_lines("log", "three\n")
  expect follower.drain() == "two\n>three\n"

  io.append_lines("log.1", "unseen\n")
  io.open_to_write("log").resize(0)
  expect not follower.drain().contains("unseen")
}

test "a rotation while an older log is followed neither loses a log nor repeats one" {
  var follower = following_older_log()
  middle = each("", "two\n")
  io.open_to_write("log").add(middle)
  io.rename("log.1", "log.2")
  io.rename("log", "log.1")
  io.save("log", "three\n")
  expect follower.drain() == if middle.is_empty() { ">three\n" } else { ">{middle}|three\n" }
}

test "an older log that's given the last one's name is still read once" {
  var follower = following_older_log()
  io.rename("log.1", "log")
  io.append_lines("log", "two\n")
  expect follower.drain() == "two\n"
}

test "a new file of an older log's name is read only if that log was being followed" {
  var follower = following_older_log()
  io.save("log.1", "two\n")
  expect follower.drain() == "|two\n"

  var behind = three_logs()
  io.save("log.2", "unseen\n")
  expect behind.drain() == "one\n>two\n>three\n"
}

test "a log that may be a copy on its way isn't left for a later one, but an empty log is" {
  var follower = following_older_log()
  start = each("on", "")
  io.open_to_write("log.1").resize(start.size)
  io.append_lines("log", "two\n")
  expect follower.drain() == if start.is_empty() { ">two\n" } else { "" }

  _ = tasks.sleep(1s)
  expect follower.drain() == if start.is_empty() { "" } else { "|on>two\n" }
}
