// Where the log's lines come from.
import ./app { App, Turn }
import ./demo { Service }
import ./follower { Follower }
import ./replay { Replay }

// Reading stops after this many chunks, so that keys still work while a long log is caught up with.
// A line of stacks counts for every group that it's in, so it can take several times as long.
fn chunks_in_a_turn(has_stacks: Bool) -> Int {
  if has_stacks { 16 } else { 64 }
}

const demo_seconds_in_a_turn = 3

pub type Source = log(Follower) | demo(Service)

pub fn Source.read_into(edit self, edit app: App) {
  app.update((edit replay) => match edit self {
    :log(follower) => read_log(edit follower, edit replay)
    :demo(service) => {
      replay.push(service.run(demo_seconds_in_a_turn))
      Turn { has_changed: true, reading: :caught_up }
    }
  })
}

fn read_log(edit follower: Follower, edit replay: Replay) -> Turn {
  var has_changed = false
  {
    for _ in 0..chunks_in_a_turn(replay.has_stacks()) {
      match follower.next() {
        :bytes(bytes) => replay.push(bytes)
        :comparing => continue
        :new_file => replay.change_file()
        :next_log => replay.next_log()
        :caught_up => return Turn { has_changed, reading: :caught_up }
      }

      has_changed = true
    }

    Turn { has_changed, reading: :behind(follower.progress()) }
  } catch e {
    // Days of history are worth keeping, so the screen stays up and the next turn tries again.
    Turn { has_changed, reading: :failing("{e}") }
  }
}
