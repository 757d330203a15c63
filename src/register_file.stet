// The register's saved form, and the checks that a file has to pass to become a Register again.
part of register

// The register as it's written in a file, where it may have been edited by hand.
pub data Saved {
  last_turtle: Size,
  encounters: List<Encounter>,
  merges: List<Merge> = [],
  origins: Map<Size, Origin> = Map(),
}

pub Saved is Json {
  is_saved = true
  version = 2
  fn upgrade(take old: SavedV1) -> Saved { old.upgraded() }
}

pub type Damage = shared_tag(Tag) | unknown_number

pub Damage is Shown {
  fn text(self) -> Text {
    match self {
      :shared_tag(tag) => "{tag} belongs to two turtles"
      :unknown_number => "it refers to a turtle or an encounter that it doesn't have"
    }
  }
}

pub fn Register.to_saved(self) -> Saved {
  claim result.encounters == @encounters
    and result.merges == @merges
    and result.origins == @origins
    and result.last_turtle == @last_turtle
  claim is_sound(result)

  Saved { last_turtle: @last_turtle, encounters: @encounters, merges: @merges, origins: @origins }
}

spec fn is_sound(saved: Saved) -> Bool {
  all_agree(saved.encounters)
    and (every encounter in saved.encounters { is_numbered_within(encounter, saved.last_turtle) })
    and (every index, _ in saved.origins { index < saved.encounters.size })
    and every merge in saved.merges {
      has_sound_originals(merge, saved.encounters.size, saved.last_turtle)
    }
}

pub fn Register.restore(take saved: Saved) -> Register {
  claim if succeeds {
    result.encounters == saved.encounters
      and result.merges == saved.merges
      and result.origins == saved.origins
      and result.last_turtle == saved.last_turtle
  }

  // So whatever the program saves is accepted again.
  claim succeeds == is_sound(saved)

  Saved { last_turtle, encounters, merges, origins } = take saved
  if not encounters.all(encounter => encounter.has_known_number(last_turtle)) {
    fail Damage.unknown_number
  }

  if not origins.all((index, _) => index < encounters.size) { fail Damage.unknown_number }
  check_tags(encounters)
  for merge in merges { check_originals(merge, encounters.size, last_turtle) }
  index = Index.of(encounters)
  Register { encounters, merges, origins, last_turtle, index }
}

fn Encounter.has_known_number(self, last_turtle: Int) -> Bool {
  claim result == is_numbered_within(self, last_turtle)

  if @status is :filed(turtle) { Int(turtle) <= last_turtle } else { true }
}

fn check_originals(merge: Merge, encounters: Int, last_turtle: Int) {
  claim succeeds == has_sound_originals(merge, encounters, last_turtle)

  has_known_numbers = merge.originals.all((index, original) => {
    index < encounters and merge.is_about(original) and original.has_known_number(last_turtle)
  })

  if not has_known_numbers { fail Damage.unknown_number }
  check_tags(merge.originals.values())
}

fn check_tags(encounters: [Encounter]) {
  claim succeeds == all_agree(encounters)

  var owners: Owners = Map()
  for at, encounter in encounters {
    invariant every done in encounters[..at] {
      if done.status is :filed(turtle) { is_noted(owners, done.sighting.readings, turtle) }
    }

    invariant every tag, owner in owners { has_worn(encounters, owner, tag) }

    if encounter.status is :filed(turtle) {
      note_owner(edit owners, encounter.sighting.readings, turtle)
    }
  }
}
