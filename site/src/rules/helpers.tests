// Short ways to write the values that the tests of the rules need.
import ./groups { Ruling }
import ./names { Name }

pub fn name(written: Str) -> Name { Name.read(written) else panic("that isn't a name") }

pub fn ruling(member: Str, group: Str, is_member: Bool = true) -> Ruling {
  Ruling { member: name(member), group: name(group).key, is_member }
}
