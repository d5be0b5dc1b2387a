// How other programs reach the worker. Each message is a file, which stays in the inbox until its
// effect has been saved, so none is lost if the worker isn't running or crashes.
import codec
import io
import json { Json }
import ./calls { IncomingCall }
import ./follow_ups { Action }
import ./requests { Request }

pub data Message { at: Moment, content: Content }
pub type Content = requests(List<Request>) | incoming(IncomingCall) | action(Action)

pub Message is Json { is_saved = true }

pub type Inbox { pub readonly folder: Path, listening_lock: Path }

// The folder says who lives alone and when they're away, so a new one is private.
pub fn Inbox.open(top: Path) -> Inbox {
  if not io.exists(top) { io.make_private_folders(top) }
  io.make_folders("{top}/inbox")
  Inbox { folder: "{top}/inbox", listening_lock: "{top}/listening.lock" }
}

pub fn Inbox.post(self, take content: Content) {
  at = Clock.now()
  name = "{at.sort_key()}-{codec.hex(Random.bytes(8))}.json"
  io.save("{@folder}/{name}", json.encode(Message { at, content }))
}

// A worker holds this lock, and reads the inbox once more after it lets go.
pub fn Inbox.listen(self) -> io.Lock { io.lock(@listening_lock) }

// If this is true, a worker is going to read everything that has been posted so far.
pub fn Inbox.has_listener(self) -> Bool {
  _lock = io.lock(@listening_lock, 0s, shared: true) catch io.Error { reason: :busy, .. } {
    return true
  }

  false
}

// Returns the messages' names, oldest first. A file that's still being written has another name.
pub fn Inbox.names(self) -> List<Text> {
  all = io.list_names(@folder) catch io.Error { reason: :missing, .. } { return [] }
  all.filter(name => name.ends_with(".json") and not name.starts_with("."))
}

pub fn Inbox.read(self, name: Str) -> Message {
  json.decode_saved<Message>(io.read("{@folder}/{name}"))
}

pub fn Inbox.remove(self, done: Set<Text>) {
  for name in done { io.remove("{@folder}/{name}", durable: false) }
  io.sync(@folder)
}
