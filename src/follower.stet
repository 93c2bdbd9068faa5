// Reads the logs in turn, up to the latest that has anything in it. Then follows that as it grows,
// and on into the next file of its name when it's rotated.
import ./bookmark { Bookmark }
import ./logs { Logs, Successor }

pub type Next = bytes(List<u8>) | comparing | new_file | next_log | caught_up

pub type Follower { logs: Logs, bookmark: Bookmark = Bookmark.new() }

pub fn Follower.open(paths: [Path]) -> Follower { Follower { logs: Logs.open(paths) } }

// Nothing is lost if this fails, so it can be called again.
pub fn Follower.next(edit self) -> Next {
  // This is asked before the read, so that the read sees all that was written to the old file.
  successor = @logs.successor()
  match @bookmark.step(@logs.current()) {
    :bytes(bytes) => :bytes(bytes)
    :comparing => :comparing
    :started_over => :new_file
    :awaiting_copy => :caught_up
    :at_end => @go_on_to(successor)
  }
}

fn Follower.go_on_to(edit self, successor: Successor?) -> Next {
  @logs.reach_end(successor)
  match successor {
    some(:replacement) => {
      @bookmark.begin_comparing()
      :comparing
    }
    some(:next_log) => {
      @bookmark = Bookmark.new()
      :next_log
    }
    none => :caught_up
  }
}

// The share of the file that has been read, from 0 to 1.
pub fn Follower.progress(self) -> F64 {
  (at, size) = (@bookmark.position(), @logs.current().size())
  if at >= size { 1.0 } else { F64(at) / F64(size) }
}
