// Says what category of object a value may be, such as an iterator or a collection.
import ./sharing { Reach, Share, Transfer, Whereabouts }

pub type Objects {
  pub readonly iterators: Whereabouts,
  pub readonly defaultdicts: Whereabouts,
  pub readonly collections: Whereabouts,
  pub readonly parsed: Whereabouts,
  pub readonly instances: Whereabouts,
  pub readonly with_fields: Whereabouts,
  // What unrecognized code returns, and its parts. Nothing is known of such an object, so its
  // methods may do anything. To ask whether it may be one of the script's own, see Exposure.
  pub readonly unrecognized: Reach,
}

pub fn Objects.of(transfers: [Transfer]) -> Objects {
  Objects {
    iterators: Whereabouts.of(transfers, :iterator),
    defaultdicts: Whereabouts.of(transfers, :defaultdict),
    collections: Whereabouts.of(transfers, :collection),
    parsed: Whereabouts.of(transfers, :parsed),
    instances: Whereabouts.of(transfers, :instance),
    with_fields: Whereabouts.of(transfers, :fields),
    unrecognized: Reach.of(transfers, [:unrecognized], :included),
  }
}

pub fn Objects.may_be_collection(self, value: [Share]) -> Bool {
  @collections.may_be(value) or @parsed.may_be(value)
}

pub fn Objects.may_hold_changeable(self, value: [Share]) -> Bool {
  @collections.may_hold(value) or @parsed.may_hold(value) or @with_fields.may_hold(value)
}

// Says whether a value may hold a collection that its own code, or a function that it calls, makes.
pub fn Objects.makes_collection(self, value: [Share]) -> Bool {
  made = value.filter(share => share.holder is not :variable(_) | :loop_item(_) or share.is_copy)
  @collections.may_hold(made) or made.any(share => share == Share { holder: :parsed })
}
