// Why a file that keeps its name at one pose keeps it at the higher ones.
part of script

proof fn keeps_its_name(file: Files, from: Frame, to: Frame, offset: Int, width: Width) {
  require not is_renamed(file, from, to, width), offset >= 0
  claim from == to and not is_renamed(file, from + offset, to + offset, width)

  runs.digits_grow(from, from + offset)
}

proof fn all_keep_their_names(
  one: Take,
  files: [Files],
  from: Frame,
  to: Frame,
  offset: Int,
  width: Width,
) {
  require files.count(file => is_renamed(file, from, to, width)) == 0, from != to or offset >= 0
  claim command(one, files, from + offset, to + offset, width).size == 0

  prove every file in files { not is_renamed(file, from + offset, to + offset, width) } by {
    keeps_its_name(file, from, to, offset, width)
  }
}
