// The names that personnel give to tasks, jobs, sites, contracts and teams. They have one spelling,
// so that "Berlin" and "berlin " can't be taken for two sites.

pub type Name = Text
  where 1 <= it.size <= 64 and it.bytes.all(byte => byte is 'a'..='z' | '0'..='9' | '-' | '_'),
    "must be 1 to 64 lower-case letters, digits, hyphens or underscores"
