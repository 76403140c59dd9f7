// Why a request was rejected. The client gets the case's name.
pub type Rejection =
  | too_many_spellings  // A name has more spellings than `spellings.max_per_name`.
