// Why a request was rejected. The client gets the case's name.
pub type Rejection =
  | unspellable_name    // A name has no letter or digit.
  | too_many_spellings  // A name has more spellings than `spellings.max_per_name`.
  | duplicate_house     // A street lists two houses with the same main name.
  | no_such_town        // A street's town isn't on the map at that point of the update.
