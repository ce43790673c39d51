// Which code may write what, in the whole program. Each group of claims is headed by the rule that
// it guards. A function that's listed after `except` is let off, with all that it calls.
part of main

// The rule: A change happens whole or not at all.

// Only these write or delete a file, so nothing can go around the claims on them.
claim never uses files except [
  // These change no file.
  files.read,
  io.Folder.lock,
  io.Folder.sync,

  // These make `init`'s folder, and the outputs of `get` and `checkout`.
  io.make_folders,
  io.save_or_print,
  new_folder.create,
  new_folder.add_file,

  // These keep the packs.
  pack.write,
  pack.Writer.append,
  pack.remove,

  // These open the store, and keep its catalog and its drafts.
  store.open,
  store.remove_temps,
  store.begin_draft,
  store.record_seal,
  store.commit,
  store.discard_drafts,
  store.write_catalog,
]

claim never uses store.write_catalog except [store.create, store.change]
claim never uses io.Folder.rename except [pack.rename, store.commit]

// The rule: A sealed pack is never changed, and is only deleted once no file needs it.

// A pack is only written to a file that has just been made, so never over a sealed one.
claim never uses io.Folder.open_to_write except [store.begin_draft, store.record_seal]
claim never uses io.Folder.save except [store.commit, store.write_catalog]

// `store.change` claims when a pack may go.
claim never uses pack.remove except [store.change]
claim never uses pack.withdraw except [store.change]

// The rule: Every file comes back byte for byte.

// Each of these claims what it does to the catalog's files.
claim never uses store.change except [
  add,
  remove,
  rename,
  set_favorites,
  repack_store,
  save,
  forget,
]

// An entry only gets its base and its extent from `append_file`, whose callers prove that those
// bytes rebuild the file. `Catalog.rename` proves that it keeps both, whatever their names.
claim never uses Catalog.put except [store.append_file, Catalog.mark, Catalog.settle]

// The rule: A command changes no store but the one that it began in, apart from its output.

// The first list says which of our functions write, and this one which calls they may do it with.
// A path may come to lead to another store, so the store is only changed through what's open.
claim never uses files except [
  files.read,

  // Only these write by a path: to `init`'s folder, and to the outputs of `get` and `checkout`.
  io.make_folders,
  io.save_or_print,
  new_folder.create,

  // This opens the store's folder, which `run` claims to do just once.
  io.Folder.open_to_edit,

  // These work through a folder or a file that's open.
  io.Folder.lock,
  io.Folder.make_folders,
  io.Folder.create_new,
  io.Folder.open_to_write,
  io.Folder.save,
  io.Folder.rename,
  io.Folder.remove,
  io.Folder.sync,
  io.File.add,
  io.File.write_at,
  io.File.sync,
  io.File.close,
]

claim never uses io.save_or_print except [get]
claim never uses new_folder.create except [snapshots.check_out]
claim never uses new_folder.add_file except [snapshots.check_out]

// The rule: Output that's lost is reported as a failed write.

// Console can't report one, so the commands use `print`.
claim never uses Console except [cli.read, cli.report, io.save_or_print, io.with_stdout]
