// Looks after the folder that the pictures are saved in. No other module changes a file.
import cli
import file_changes { PendingFile, SaveOptions, with_uncommitted_file_in }
import file_details
import file_trees
import io
import system { OpenFile }
import ./artwork { Artwork }
import ./color { Color }
import ./compromises
import ./file_names { PictureFile, is_stage_name, map_name, path_in, print_name, stage_name }
import ./grid { Grid }
import ./growth { Placement }
import ./pictures

// A Path that ends in /. is invalid once a name is joined to it, unless it gets a slash first.
pub fn path_of(folder: cli.File) -> Path {
  if folder.text().ends_with("/.") { "{folder.setting()}/" } else { folder.path() }
}

pub fn make(folder: Path) { io.make_folders(folder) }

// Whether saving the pictures in `folder` would replace or remove `file`.
pub fn would_lose(file: Path, folder: Path) -> Bool {
  claim never uses files except [files.read, io.lock]

  if io.stat(folder)?.kind != :folder { return false }

  // While another run saves, a picture may be missing, or be replaced between two looks at it.
  _turn = wait_for_turn(folder)

  // A save also clears away the hidden files that a killed one left.
  leftovers = io.list_names(folder).filter(name => file_trees.is_unfinished(name))
  lost = find_replaced(folder).map(replaced => replaced.path(folder))
    + leftovers.map(name => path_in(folder, name))

  // What a link leads to is spared, but `file` may be that link, or lead through it.
  lost.any(path => leads_to_same_place(file, path) and (is_link(file) or not is_link(path)))
}

// A hard link is a place of its own, since it keeps its contents when another is replaced.
fn leads_to_same_place(one: Path, other: Path) -> Bool {
  io.is_same_file(one, other)
    and (file_details.metadata(one, follow: true)?.links == 1 or io.is_within(one, other))
}

fn is_link(path: Path) -> Bool { file_details.metadata(path, follow: false)?.kind == :link }

pub fn save_pictures(folder: Path, art: Artwork, stages: Size, worst: [Placement]) {
  claim if succeeds { was_saved(folder, print_name, art.picture) }
  claim if succeeds {
    every number in 1..=stages {
      was_saved(folder, stage_name(number, stages), art.stage(number, stages))
    }
  }

  claim if succeeds {
    was_saved(folder, map_name, compromises.map(art.picture.size, art.placements, worst))
  }

  claim save.calls.size <= stages + 2

  // A run waits for its turn at the folder, if the disk has locks.
  claim before save(_, _, _) { has_waited_for_turn() }
  claim before io.list_names(_) { has_waited_for_turn() }
  claim before io.remove(_, _) { has_waited_for_turn() }

  // Every stage in the folder has gone before the first picture is saved.
  claim before save(_, _, _) {
    any io.list_names(listed) returned names {
      listed == folder and every name in names {
        if path_in(folder, name) returns path {
          if is_stage_name(name) { io.remove(path) returned _ or was_no_file(path) }
        }
      }
    }
  }

  // Nothing else is removed but the map, and nothing at all once saving has begun.
  claim before io.remove(removed, _) {
    removed == PictureFile.map.path(folder)
      or (was_file(removed)
        and any name: Text { is_stage_name(name) and removed == path_in(folder, name) })
  }

  claim before io.remove(_, _) { not save called }

  claim never uses files except [io.lock, io.list_names, io.stat, io.open_to_write, io.remove, save]

  _turn = wait_for_turn(folder)
  remove_earlier_stages_and_map(folder, stages)
  save(folder, print_name, art.picture)
  for number in 1..=stages {
    invariant was_saved(folder, print_name, art.picture)

    save(folder, stage_name(number, stages), art.stage(number, stages))
  }

  save(folder, map_name, compromises.map(art.picture.size, art.placements, worst))
}

// Keeps other runs out of the folder until the result is dropped. A disk with no locks can't, but
// pictures may still be saved there.
fn wait_for_turn(folder: Path) -> io.Lock? {
  io.lock("{folder}/") catch io.Error { reason: :unsupported, .. } { return none }
}

spec fn has_waited_for_turn() -> Bool {
  io.lock returned _ or io.lock failed io.Error { reason: :unsupported, .. }
}

// If this run stopped partway, an earlier run's would pass for those of the new print.
fn remove_earlier_stages_and_map(folder: Path, stages: Size) {
  replaced = find_replaced(folder)

  // A removal wouldn't stop at a write-protected picture, and a save would stop too late.
  check_writable(folder, :print)
  for number in 1..=stages { check_writable(folder, :stage(stage_name(number, stages))) }
  check_writable(folder, :map)
  for file in replaced { check_writable(folder, file) }

  for done, file in replaced {
    invariant every gone in replaced[..done] {
      gone is :print or io.remove(gone.path(folder)) returned _
    }

    // The earlier print stays until the new one takes its place.
    if file is not :print { io.remove(file.path(folder)) }
  }
}

// The pictures that a run replaces or removes: every stage in the folder, the print and the map.
fn find_replaced(folder: Path) -> List<PictureFile> {
  var stages = List<PictureFile>()
  names = io.list_names(folder)
  for done, name in names {
    invariant every file in stages {
      file is :stage(seen) and is_stage_name(seen) and was_file(path_in(folder, seen))
    }

    invariant every seen in names[..done] {
      not is_stage_name(seen) or was_no_file(path_in(folder, seen)) or stages.has(:stage(seen))
    }

    if is_stage_name(name) and is_file(io.stat(path_in(folder, name))) { stages.push(:stage(name)) }
  }

  stages + [:print, :map]
}

// A link counts as what it leads to, or as a file if it leads nowhere.
fn is_file(stat: io.Stat?) -> Bool { stat is none or stat?.kind == :file }

spec fn was_file(path: Path) -> Bool {
  any io.stat(asked) returned stat { asked == path and is_file(stat) }
}

spec fn was_no_file(path: Path) -> Bool {
  any io.stat(asked) returned stat { asked == path and not is_file(stat) }
}

fn check_writable(folder: Path, file: PictureFile) {
  path = file.path(folder)
  _ = io.open_to_write(path, create: false) catch io.Error { reason: :missing, .. } { return }
}

spec fn was_saved(folder: Path, name: Str, picture: Grid<Color>) -> Bool {
  any replace_file(place, saved, bytes) returned _ {
    place == folder and saved == name and pictures.is_ppm_of(bytes, picture)
  }
}

fn save(folder: Path, name: Str, picture: Grid<Color>) {
  replace_file(folder, name, pictures.ppm(picture))
}

// Puts an ordinary file in `folder`. It takes the place of a symbolic link in one step, where
// `io.save` would write through the link.
fn replace_file(folder: Path, name: Str, bytes: [u8]) {
  claim before with_uncommitted_file_in(_, given_name, options, _) {
    given_name == name and options.overwrite == :link
  }

  claim before with_uncommitted_file_in(opened, _, _, _) {
    any io.Folder.open_to_edit(place) returned given {
      place == folder and identical(opened, given)
    }
  }

  // The bytes, and nothing else, are written to the draft before it takes the name.
  claim before OpenFile.write_at(_, at, written) { at == 0 and written == bytes }
  claim before PendingFile.commit(draft) {
    any OpenFile.write_at(file, _, _) returned _ { identical(file.id(), draft.file) }
  }

  claim if succeeds {
    PendingFile.commit returned _ and with_uncommitted_file_in returned _
  }

  claim never uses files except [
    io.Folder.open_to_edit,
    with_uncommitted_file_in,
    OpenFile.write_at,
    PendingFile.commit,
  ]

  opened = io.Folder.open_to_edit(folder)
  options = SaveOptions { mode: 0o666, overwrite: :link }
  with_uncommitted_file_in(opened, name, options, draft => {
    draft.file.write_at(0, bytes) catch reason { fail opened.error(name, reason) }
    draft.commit()
  })
}
