// The register and the file that it's kept in. A change counts only once it's on the disk.
import io
import json
import sha256
import ./register { Register, Saved }

const wait_for_turn = 5s

type Digest = [u8; 32]

pub type Records {
  path: Path,
  // The whole App is copied at each key, so this is shared.
  pub readonly register: Frozen<Register>,
  // The contents that may be saved over: what was last read or saved, and any save that has failed
  // since, which may have reached the file all the same.
  replaceable: List<Digest>,
}

pub data Unreadable { reason: Text }

pub type NotSaved =
  // Something else had changed the file. The register is now what the file holds.
  | reloaded
  | failed(Text)

// A file that isn't there yet is made by the first change.
pub fn Records.open(take path: Path) -> Records {
  contents = io.read(path) catch e {
    if e.reason is not :missing { fail Unreadable { reason: "{e}" } }
    return Records { path, register: Frozen.of(Register.new()), replaceable: [] }
  }

  Records { path, register: Frozen.of(decode(contents)), replaceable: [sha256.sha256(contents)] }
}

fn decode(contents: [u8]) -> Register {
  saved = json.decode_saved<Saved>(contents) catch e { fail Unreadable { reason: "{e}" } }
  Register.restore(saved) catch damage { fail Unreadable { reason: "{damage}" } }
}

pub fn Records.change<R: Owned>(edit self, action: fn(edit Register) -> R) -> R {
  claim if succeeds { io.update returned _ }
  claim if fails NotSaved.failed(_) { identical(@register, old @register) }

  var changed = copy @register.value
  outcome = action(edit changed)
  @save(json.encode(changed.to_saved()).into_bytes())
  @register = Frozen.of(changed)
  outcome
}

data ChangedElsewhere {}

fn Records.save(edit self, contents: [u8]) {
  digest = sha256.sha256(contents)
  io.update(@path, wait: wait_for_turn, current => {
    if current is some(found) and not @replaceable.has(sha256.sha256(found)) {
      fail ChangedElsewhere {}
    }

    copy contents
  }) catch e {
    match e {
      ChangedElsewhere(_) => {
        self = Records.open(@path) catch unreadable { fail NotSaved.failed(unreadable.reason) }
        fail NotSaved.reloaded
      }
      io.Error(reason) => {
        @replaceable.push(digest)
        fail NotSaved.failed("{reason}")
      }
    }
  }

  @replaceable = [digest]
}
