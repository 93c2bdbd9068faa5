// Where the log's lines come from.
import ./app { App, Reading }
import ./follower { Follower }

// Reading stops after this many chunks, so that keys still work while a long log is caught up with.
const chunks_in_a_turn = 64

pub fn read_log(edit follower: Follower, edit app: App) {
  var reading = Reading.caught_up
  app.update((edit replay) => {
    var has_changed = false
    {
      for _ in 0..chunks_in_a_turn {
        match follower.next() {
          :bytes(bytes) => replay.push(bytes)
          :new_file => replay.change_file()
          :caught_up => return has_changed
        }

        has_changed = true
      }

      reading = :behind(follower.progress())
    } catch e {
      // Days of history are worth keeping, so the screen stays up and the next turn tries again.
      reading = :failing("{e}")
    }

    has_changed
  })

  app.reading = reading
}
