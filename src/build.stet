// A building project, as it's saved.

pub type BuildName = Text
  where not it.is_blank() and it.char_count() <= 60, "Enter a name of up to 60 characters."

pub data Build {
  id: Text,
  homeowner_id: Text,
  name: BuildName,
  zone: Text,  // The site's time zone, which decides what day it is.
}

pub fn Build.has_member(self, user_id: Str) -> Bool { @homeowner_id == user_id }
