// The reasons that `pack` or `unpack` stops where going on would lose a file.

pub type Refused =
  | same_name(Text)
  | output_is_input(Text)
  | not_archive(Text)
  | exists(Text)
  | differs(Text)

pub Refused is Shown {
  fn text(self) -> Text {
    match self {
      :same_name(name) => "two of the files are named {name}"
      :output_is_input(name) => "{name} is both the archive and a file to put in it"
      :not_archive(name) => "{name} exists and isn't an archive, so it wasn't replaced"
      :exists(name) => "{name} is already in that folder, so it wasn't replaced"
      :differs(name) =>
        "{name} is already in that folder with other contents, so it wasn't replaced"
    }
  }
}
