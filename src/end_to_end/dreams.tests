// Dreams that several tests type in.

// The second paragraph of each of these is held.
pub const fox_in_two_paragraphs = "2027-01-02: A fox sat down.\n\nIt had my keys.\n\n"

pub const wolf_in_two_paragraphs =
  "2027-01-03: A wolf stood at the gate.\n\nThen the wolf ate my coat.\n\n"

// Just enough of a town to take off over.
pub const two_herons = "2026-12-01: A heron.\n\n2026-12-02: A heron."

// Two landmarks that are one person, to be joined. Heron and Piano are landmarks too.
pub const mom_and_mother =
  "2026-12-01: Mom fed a heron.\n\n2026-12-02: Mom, my mother, had a piano.\n\n"
    + "2027-01-05: My mother sold the piano.\n\n2027-01-06: A heron slept.\n\n"

// Two phrases and a common word, to be named: black dog, new york and well.
pub const black_dogs = "2027-01-02: A black dog sat by the well.\n\n"
  + "2027-01-03: Two Black\ndogs ran to New York.\n\n"
  + "2027-01-04: The sky was black. Dogs fell down a well.\n\n"
  + "2027-01-05: A dog barked in New York.\n\n"

// Heron would be a landmark, but for the "hreon" in entry 2.
pub const mistyped_heron = "2026-12-01: A heron stood on the piano.\n\n"
  + "2027-01-04: The hreon (a tall hreon!) ate my coat.\n\n"
  + "2027-01-05: My uncle sold the piano.\n\n2027-01-06: A fox bit my uncle.\n\n"

// How that entry is shown once it's fixed.
pub const fixed_heron = "Entry 2, 4 January 2027 | The heron (a tall heron!) ate my coat."

pub const winter: Str = embed "../../examples/winter.txt"
