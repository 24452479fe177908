// An input that isn't on any disk.
pub fn input_with(role: InputRole, text: Str) -> InputFile {
  InputFile { role, name: role.name, path: "nowhere", text, stat_when_read: none }
}
