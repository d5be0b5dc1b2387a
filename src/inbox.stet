// How other programs reach the worker. Each message is a file, which stays in the inbox until its
// effect has been saved, so none is lost if the worker isn't running or crashes.
import codec
import io
import json { Json }
import ./calls { IncomingCall }
import ./follow_ups { Action }
import ./order { next_stamp }
import ./requests { Request }
import ./store { Store }

pub data Message { at: Moment, content: Content }
pub type Content = requests(List<Request>) | incoming(IncomingCall) | action(Action)

pub Message is Json { is_saved = true }

pub type Inbox { pub readonly folder: Path, attending_lock: Path, store: Store }

// The folder says who lives alone and when they're away, so a new one is private.
pub fn Inbox.open(top: Path) -> Inbox {
  if not io.exists(top) { io.make_private_folders(top) }
  io.make_folders("{top}/inbox")
  Inbox { folder: "{top}/inbox", attending_lock: "{top}/listening.lock", store: Store.new(top) }
}

// A message's name begins with its stamp, which follows that of each message before it. No lock is
// taken, so a sender that hangs can't hold up another.
pub fn Inbox.post(self, take content: Content) {
  // The inbox is read first, since a message only leaves it once it's in the saved state.
  var stamps = @names().filter_map(stamp_in)
  if @store.latest_stamp() is some(applied) { stamps.push(applied) }

  at = Clock.now()
  name = "{next_stamp(stamps.max(), at).sort_key()}-{codec.hex(Random.bytes(8))}.json"
  io.save("{@folder}/{name}", json.encode(Message { at, content }))
}

fn stamp_in(name: Text) -> Moment? { Moment.from_sort_key(name.cut('-').0) }

// A file that was named by hand has no stamp, and goes by the clock.
pub fn Message.stamp(self, name: Text) -> Moment { stamp_in(name) else @at }

// A worker holds this lock, and reads the inbox once more after it lets go.
pub fn Inbox.attend(self) -> io.Lock { io.lock(@attending_lock) }

// If this is true, a worker is going to read everything that has been posted so far.
pub fn Inbox.is_attended(self) -> Bool {
  _lock = io.lock(@attending_lock, 0s, shared: true) catch io.Error { reason: :busy, .. } {
    return true
  }

  false
}

// Returns the messages' names, in the order they were sent. A file that's still being written has
// another name.
pub fn Inbox.names(self) -> List<Text> {
  all = io.list_names(@folder) catch io.Error { reason: :missing, .. } { return [] }
  all.filter(name => name.ends_with(".json") and not name.starts_with("."))
}

pub fn Inbox.read(self, name: Str) -> Message {
  json.decode_saved<Message>(io.read("{@folder}/{name}"))
}

pub fn Inbox.remove(self, done: Set<Text>) {
  for name in done { io.remove("{@folder}/{name}", durable: false) }
  io.sync(@folder)
}
