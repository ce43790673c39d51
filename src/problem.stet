// The reasons that a command is refused, in the user's words.

pub type Problem =
  | not_a_store(folder: Text)
  | not_empty(folder: Text)
  | no_such_file(name: Text)
  | no_such_snapshot(number: Int)
  | name_taken_for_add(name: Text)
  | name_taken_for_rename(name: Text)
  | name_taken_for_save(name: Text)
  | held(name: Text, snapshots: List<Int>)
  | not_a_file(path: Text, kind: Text)
  | not_utf8(path: Text)
  | folder_in_store(folder: Text)
  | output_in_store
  | damage_found
  | snapshot_damage_found
  | damaged_catalog
  | stale_catalog(newer_packs: List<Text>)
  | foreign_packs(names: List<Text>)
  | damaged_pack(name: Text)
  | damaged_file(name: Text)
  | damaged_snapshot(number: Int)

pub Problem is Shown {
  fn text(self) -> Text {
    match self {
      :not_a_store(folder) => "there's no store at \"{folder}\". Make one with init"
      :not_empty(folder) => "\"{folder}\" isn't empty, and a new store needs a folder of its own"
      :no_such_file(name) => "\"{name}\" isn't in the store"
      :no_such_snapshot(number) => "there's no snapshot {number}"
      :name_taken_for_add(name) =>
        "\"{name}\" is already stored with other contents. Choose a name with --as"
      :name_taken_for_rename(name) =>
        "another file has the name \"{name}\". To delete it, use --replace"
      :name_taken_for_save(name) => "a new version needs the name \"{name}\", which another stored "
        + "file has. Rename that file"
      :held(name, snapshots) => "\"{name}\" can't be removed, since it's in "
        + (if snapshots.size == 1 { "snapshot " } else { "snapshots " })
        + snapshots.map(number => "{number}").join(", ")
      :not_a_file(path, kind) => "\"{path}\" is {kind}, and only files and folders can be saved"
      :not_utf8(path) => "\"{path}\" can't be saved, since its path isn't UTF-8"
      :folder_in_store(folder) => "\"{folder}\" is the store's own folder, or is inside it"
      :output_in_store => "the output can't go in the store's own folder"
      :damage_found =>
        "the store is damaged. Add each damaged file again or remove it, and then repack"
      :snapshot_damage_found =>
        "the store is damaged. Save a folder that has each damaged version, "
          + "or add each damaged file again with --as. Or else forget the damaged snapshots together, "
          + "and remove the damaged files that are left. Then repack"
      :damaged_catalog => "the store's catalog is damaged"
      :stale_catalog(newer_packs) => "the catalog is older than {newer_packs.join(", ")}. "
        + "Put the latest catalog back, or move each such pack out of the store's folder"
      :foreign_packs(names) => "the catalog doesn't belong with {names.join(", ")}. "
        + "Put the right catalog back, or move each such pack out of the store's folder"
      :damaged_pack(name) => "{name} is missing, or its seal is broken"
      :damaged_file(name) => "\"{name}\" is damaged"
      :damaged_snapshot(number) => "snapshot {number} is damaged"
    }
  }
}
