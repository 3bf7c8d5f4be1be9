// The names of authorities, and of the records that they publish.

pub type Name = Text where is_name(it), "must be made of lower-case letters, digits and hyphens"

fn is_name(text: Str) -> Bool {
  not text.is_empty() and text.bytes.all(byte => byte is 'a'..='z' | '0'..='9' | '-')
}

pub const national: Name = "national"

// Names a rule, a definition or a question, as in "millbrook/food-notice". Records of different
// authorities have nothing to do with each other just because they have the same name.
pub data Id { authority: Name, name: Name }

Id is Shown {
  fn text(self) -> Text { "{@authority}/{@name}" }
}

pub Id is FromText {
  misfit = "must be an id such as national/payroll"

  fn read(text: Str) -> Id? {
    (authority, name) = text.cut('/')
    Id { authority: try Name.of(authority), name: try Name.of(try name) }
  }
}

test "an id is two names with a slash between them" {
  expect Id.read("ward-9/notice") == Id { authority: "ward-9", name: "notice" }
  expect Id.read(each("notice", "/notice", "ward/", "a/b/c", "../notice", "Ward/notice")) is none
}
