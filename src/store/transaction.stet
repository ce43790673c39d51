// How a change takes effect whole or not at all, and how one that didn't finish is undone.
//
// A change goes in this order, so wherever it stops, the catalog on disk has all that it needs:
// 1. `clean_up` undoes any earlier change that wasn't saved, and removes leftover packs.
// 2. It begins a draft, and its work writes new packs. If that fails, `discard_drafts` undoes it.
// 3. `commit` renames the draft over the catalog, which is the moment that it takes effect.
// 4. `remove_freed_packs` removes the packs that the new catalog no longer uses.
part of store

// Every command that changes a store goes through here, and takes effect whole or not at all.
pub fn change<E>(folder: io.Folder, work: fn(edit Store) fails E | Problem | io.Error) {
  // Apart from leftovers, a pack is only removed once a catalog that doesn't need it is saved.
  claim before pack.remove(_, removed) {
    if commit called {
      last commit(_, saved) returned _ and not saved.catalog.needs_pack(removed)
    } else {
      last load returned loaded and is_leftover(loaded, removed)
    }
  }

  // A newer pack only goes if all of them were found to be an unsaved change's.
  claim before pack.withdraw(_, withdrawn) {
    last load returned loaded
      and not loaded.catalog.needs_pack(withdrawn)
      and was_found_unsaved(loaded, withdrawn)
      and found_no_later_pack(loaded)
  }

  // Nothing is removed while a sound pack has the number of one that this catalog sealed otherwise.
  claim before pack.remove(_, _) { last load returned loaded and found_no_foreign_pack(loaded) }
  claim before pack.withdraw(_, _) { last load returned loaded and found_no_foreign_pack(loaded) }

  // The catalog keeps the seals that it had, and gains one for each number that was handed out.
  claim before commit(_, saved) {
    last load returned loaded
      and (every number, _ in loaded.seals { saved.seals.has(number) })
      and every number in loaded.next_pack..saved.next_pack { saved.seals.has(number) }
  }

  // No change begins while there's a pack that's newer than its catalog.
  claim before begin_draft(store) {
    any pack.list(listed) returned numbers {
      listed == folder and every number in numbers { number < store.next_pack }
    }
  }

  // Cleaning up writes only the catalog that was already there.
  claim before write_catalog(saved) { last load returned loaded and identical(saved, loaded) }

  _lock = folder.lock()
  before = load(folder)
  refuse_foreign_packs(before)
  clean_up(before)

  draft = begin_draft(before)
  var after = copy before
  work(edit after) catch e {
    discard_drafts(before) catch cleanup { Log.line("bottles: couldn't clean up: {cleanup}") }
    fail e
  }

  for number in before.next_pack..after.next_pack {
    after.seals[number] =
      pack.read_seal(folder, number) else fail Problem.damaged_pack(pack.file_name(number))
  }

  after.catalog.settle()
  commit(draft, after)
  remove_freed_packs(before, after) catch e {
    Log.line("bottles: the change is saved, but an unused pack is left: {e}")
  }
}

// Removes what a change has left behind if it failed or was killed.
fn clean_up(store: Store) {
  remove_temps(store.folder)
  discard_drafts(store)

  // If this catalog's own packs don't hold its files, an unused one may have their only copies.
  unused = unused_packs(store).filter(number => number < store.next_pack)
  if unused.is_empty() or not store.find_damage().is_empty() { return }

  // They may belong to the previous catalog, which a power cut could still bring back if the last
  // change stopped before its sync. Writing this one again rules that out.
  write_catalog(store)
  for number in unused { pack.remove(store.folder, number) }
}

// Removes the files that a killed command was saving. `file_changes.remove_temps` needs a path.
fn remove_temps(folder: io.Folder) {
  for name in folder.list_names() {
    if file_trees.is_unfinished(name) and folder.stat(name)?.kind == :file {
      folder.remove(name, durable: false)
    }
  }
}

// Undoes a change that began from this catalog and wasn't saved, if there is one, and clears away
// any other draft that a backup has brought. Under an older catalog, it only refuses.
//
// First its packs are staged again, then the drafts go, and last the staged packs. So even if this
// is killed too, no newer pack is left without its draft, and no draft without its packs.
fn discard_drafts(store: Store) {
  for number in unsaved_packs(store) { pack.withdraw(store.folder, number) }
  refuse_newer_packs(store)

  // A power cut mustn't bring back a pack without its draft, or a draft without its packs.
  drafts = list_drafts(store.folder)
  if not drafts.is_empty() { store.folder.sync() }
  for number in drafts { store.folder.remove(draft_name(number), durable: false) }

  staged = pack.list_staged(store.folder)
  if not staged.is_empty() { store.folder.sync() }
  for number in staged { pack.remove_staged(store.folder, number) }
}

// Returns the packs that are newer than the catalog, but only if its draft accounts for them all.
fn unsaved_packs(store: Store) -> List<Size> {
  claim if succeeds {
    every number in result {
      not store.catalog.needs_pack(number) and was_found_unsaved(store, number)
    }
  }

  claim if succeeds and not result.is_empty() { found_no_later_pack(store) }

  newer = unused_packs(store).filter(number => number >= store.next_pack)
  if newer.is_empty() { return [] }

  name = draft_name(store.draft_number)
  draft = store.folder.read(name) catch io.Error { reason: :missing, .. } { return [] }
  seals = seals_in_draft(draft, store.draft_number)
  staged = pack.list_staged(store.folder)
  for number in newer {
    seal = pack.read_seal(store.folder, number) else return []

    // If the draft's pack is still staged, then a later change has written the same bytes again.
    if seals.get(number) != seal or staged.has(number) { return [] }
  }

  newer
}

fn remove_freed_packs(before: Store, after: Store) {
  used_before = before.catalog.packs()
  for number in unused_packs(after) {
    if used_before.has(number) or number >= before.next_pack { pack.remove(after.folder, number) }
  }
}

fn unused_packs(store: Store) -> List<Size> {
  claim if succeeds {
    every number in result { not store.catalog.needs_pack(number) }
  }

  used = store.catalog.packs()
  pack.list(store.folder).filter(number => not used.has(number))
}

// The catalog's word isn't enough to make an unused pack a leftover. It has to be older than the
// catalog, and the rest of the store has to be found intact.
spec fn is_leftover(store: Store, number: Size) -> Bool {
  not store.catalog.needs_pack(number)
    and number < store.next_pack
    and any Store.find_damage(checked) returned damage {
      identical(checked, store) and damage.is_empty()
    }
}

// Whether a newer pack has the seal that the draft gives for its number, and no staged twin.
spec fn was_found_unsaved(store: Store, number: Size) -> Bool {
  number >= store.next_pack
    and (any pack.list_staged(_) returned staged { not staged.has(number) })
    and any io.Folder.read(_, name, _) returned draft {
      name == draft_name(store.draft_number)
        and any seals_in_draft(parsed, first_pack) returned seals {
          parsed == draft
            and first_pack == store.draft_number
            and any pack.read_seal(_, checked) returned some(seal) {
              checked == number and seals.get(number) == seal
            }
        }
    }
}

// Whether the folder was found to have no pack that a later change may have saved.
spec fn found_no_later_pack(store: Store) -> Bool {
  any pack.list(listed) returned numbers {
    listed == store.folder and every number in numbers {
      number < store.next_pack
        or store.catalog.needs_pack(number)
        or was_found_unsaved(store, number)
    }
  }
}
