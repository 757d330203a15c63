// The register and the file that it's kept in. A change counts only once it's on the disk.
import io
import json
import sha256
import ./register { Register, Saved }

const wait_for_turn = 5s

type Digest = [u8; 32]

pub type Records {
  path: Path,
  // The whole App is copied at each key, so this is shared.
  pub readonly register: Frozen<Register>,
  // What was last read or saved, and so may be saved over.
  last_seen: Digest? = none,
  // A save that has failed since, but may have reached the file all the same. Another copy could
  // have saved the same thing, so this may be tried again, but not saved over.
  unconfirmed: Digest? = none,
}

pub data Unreadable { reason: Text }

pub type NotSaved =
  // Something else had changed the file. The register is now what the file holds.
  | reloaded
  | failed(Text)

// A file that isn't there yet is made by the first change.
pub fn Records.open(take path: Path) -> Records {
  contents = io.read(path) catch e {
    if e.reason is not :missing { fail Unreadable { reason: "{e}" } }
    return Records { path, register: Frozen.of(Register.new()) }
  }

  Records { path, register: Frozen.of(decode(contents)), last_seen: sha256.sha256(contents) }
}

pub fn Records.has_file(self) -> Bool { @last_seen is not none }

fn decode(contents: [u8]) -> Register {
  saved = json.decode_saved<Saved>(contents) catch e { fail Unreadable { reason: "{e}" } }
  Register.restore(saved) catch damage { fail Unreadable { reason: "{damage}" } }
}

pub fn Records.change<R: Owned>(edit self, action: fn(edit Register) -> R) -> R {
  claim if succeeds { io.update returned _ }
  claim if fails NotSaved.failed(_) { identical(@register, old @register) }

  var changed = copy @register.value
  outcome = action(edit changed)
  @save(json.encode(changed.to_saved()).into_bytes())
  @register = Frozen.of(changed)
  outcome
}

data ChangedElsewhere {}

fn Records.save(edit self, contents: [u8]) {
  digest = sha256.sha256(contents)
  io.update(@path, wait: wait_for_turn, current => {
    if current is some(found) and @last_seen != sha256.sha256(found) {
      is_retry = @unconfirmed == digest and found == contents
      if not is_retry { fail ChangedElsewhere {} }
    }

    copy contents
  }) catch e {
    match e {
      ChangedElsewhere(_) => {
        self = Records.open(@path) catch unreadable { fail NotSaved.failed(unreadable.reason) }
        fail NotSaved.reloaded
      }
      io.Error(reason) => {
        @unconfirmed = digest
        fail NotSaved.failed("{reason}")
      }
    }
  }

  (@last_seen, @unconfirmed) = (digest, none)
}
