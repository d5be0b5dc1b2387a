// The worker's state on disk. It's one file that's replaced whole, so a crash can't tear it.
import bytes { Bytes }
import io
import ./desk { Desk }
import ./order { Stamps }

// `applied` names the messages that are in `desk` but may still be in the inbox, so that none is
// applied twice.
pub data State { desk: Desk, applied: Set<Text> = Set(), stamps: Stamps = Stamps {} }

pub State is Bytes { is_saved = true }

// The part of a State that a sender needs, which is quick to read however many people there are.
data Header { stamps: Stamps = Stamps {}, rest: bytes.Unknown }

Header is Bytes { is_saved = true }

pub type Store { file: Path, last_saved: List<u8> = [] }

pub fn Store.new(top: Path) -> Store { Store { file: "{top}/state" } }

pub fn Store.load(self) -> State {
  saved = io.read(@file) catch io.Error { reason: :missing, .. } {
    return State { desk: Desk.new() }
  }

  var state = bytes.try_decode<State>(saved) else fail io.error(@file, :invalid)
  if not state.desk.has_intact_follow_ups() { fail io.error(@file, :invalid) }
  state.desk.open_missing_follow_ups()
  state.desk.recall_former()
  state
}

// Returns none if the state can't be read, since that mustn't stop a request for help.
pub fn Store.latest_stamp(self) -> Moment? {
  saved = io.read(@file) catch _ { return none }
  (try bytes.try_decode<Header>(saved)).stamps.latest
}

pub fn Store.save_if_changed(edit self, state: State) {
  encoded = bytes.encode(state)
  if encoded == @last_saved { return }

  // A save that fails may still have replaced the file.
  @last_saved.clear()
  io.save(@file, encoded)
  @last_saved = encoded
}
