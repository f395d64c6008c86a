// Names, which people see, and the keys that jobs, sites and contracts are saved under.

// What personnel call a task, job, site, contract or team. It has one spelling, so that "Berlin"
// and "berlin " can't be taken for two sites.
pub type Name = Text
  where is_well_spelled(it), "must be 1 to 64 lower-case letters, digits, hyphens or underscores"

// Stands for a job, site or contract in the saved data, and doesn't change when that's renamed. It
// may be spelled like something else's name, so only glossary.stet turns one into the other.
pub type SavedKey = distinct Text where is_well_spelled(Str(it))

fn is_well_spelled(text: Str) -> Bool {
  1 <= text.size <= 64 and text.bytes.all(byte => byte is 'a'..='z' | '0'..='9' | '-' | '_')
}
