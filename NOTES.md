# Notes

## Rules that must always hold
1. An output is never called current if it, an input or a setting differs from the record, or if it
   was made from an output that's stale or possibly stale.
2. Touching a file without changing its contents makes nothing stale.
3. Every step that needs redoing is on the redo list once, after the steps it depends on.
4. An output that I edited by hand is always flagged before its step is recommended.
5. When a redone step gives identical results, the doubts that it cast downstream are cleared.
6. My files are never changed, and my records are never lost or half written.
7. A word becomes an input or an output only if nothing but other files stands between it and its
   `--in` or `--out`.
8. A record that's refused leaves my records exactly as they were.
9. An output is never current while one of its step's patterns matches a file that the step didn't
   read, even a source that an output links to.
10. `next` gives the step that `plan` lists first for the same files, with the same causes.
11. `next` says "Nothing to redo." only when the redo list is empty.
12. A command is never offered as `run` after a setting's recorded value has changed without it.
13. Typed as printed, each entry runs its command in its recorded folder, and brings me back. This
    is about commands that don't change folder themselves.

## Other rules that a user would notice

### Labels and the redo list
- A hand edit alone doesn't put its step on the redo list, since redoing the step would only destroy
  the edit. The file stays flagged, and steps that read the unedited version are stale. What was
  made from the edited version is current, unless that file's step is on the redo list.
- A missing source makes its readers stale. A missing output makes its readers possibly stale, if
  they read what its step last made, and leaves that step's other outputs as they were.
- `next` flags no hand edit to another step's output, and none when there's nothing to redo.
- A printed chain names its first step and its last five, and counts the rest. Where a step has
  several causes, chains follow the first, and the step's own entry lists them all.

### Recording a step
- A step needs at least one output. Folders can't be tracked, so list their files or give a pattern.
- In a later record, `--in` and `--out` each replace their whole list, while `--setting` changes
  only the setting that it names. To drop a setting, forget the step and record it again.
- A record warns if an output changed and no input or setting did, but it still takes the new
  result.
- When a record drops an output, "Now stale" also names each step that read it, by any name, if it's
  now missing, no longer a file, or not what that step read. So the record has to read that file,
  and stops if it can't. A dropped output that no step read isn't opened.
- If `record` can't print, as when standard output is full, it exits with 2 though its record was
  saved.

### The command line
- A record with several words out of place is refused for the first. But an unknown or repeated
  option, an empty word or a lone `-` is reported ahead of those, even in an unquoted command.
- A `--` doesn't end a list of files, so a name that starts with a dash can follow one.
- `--command` and `--step` can each be given only once.

### Settings
- A value from `stale set` stays wanted until the step's record has that value, or it's set again.
  It applies only to the steps that were recorded with that setting by then. While no other value is
  wanted, a record may give any. A `set` to the value that's already recorded leaves nothing wanted.
- `show` says `adapt` only once a record has changed a value, and not while one is merely wanted.
  Recording the first value again doesn't bring `run` back. Adding a setting is no change, though a
  later change to it is.

### Patterns
- A pattern's `.` parts and its doubled or final slashes are dropped, as in a file's name. Patterns
  are distinct if they differ after that, from the project's top.
- Each pattern that's typed needs a match, even if the step already had that pattern. A file that's
  also listed, or that another pattern matches too, will do.
- A file that's both listed and matched counts as listed. It outlasts `--no-match`, and has to
  exist.
- Matches follow the listed inputs, sorted by their paths' bytes, with each name once. New ones are
  causes in that order, after the inputs that differ, and each names the first pattern that fits.
- A new match has the one cause, "is new", even if another step may remake it. That step still comes
  first, and casts doubt through the match once it's been read.
- While a match is another step's deleted output, the pattern's step can't be recorded, and is stale
  if it never read that file. A missing folder has no other matches.
- `*.csv` doesn't match a file called `.csv`: a name that starts with a dot needs a part that does.
- `record`, `status`, `plan`, `next` and `show` search for every step's patterns, since any match
  may be a link to an output. So a folder that can't be searched stops even a command about other
  steps.

### Symbolic links
- Links in a recorded name are followed afresh by each command. But a link that comes before a `..`,
  or that led to the working folder, is followed once, and its target is what's recorded. A name
  whose links can't be followed, as in a loop, stops even a command about other steps, apart from
  `set` and `forget`.
- A match has the name by which its pattern reached it, so a new link to a file that the step
  already read is a new match. A pipe, a device, a loop of links or a broken link is no match,
  unless the link leads to another step's deleted output. Every part but `**` enters a linked
  folder, and `**` doesn't even to reach another step's output.
- If an output is a link, that link and any link to it are no matches for its step. The file that it
  leads to can be one, by its own name or by another link, unless that file is missing. When that
  file is the step's input or match, the refusal names both the link and the file.

### What's printed
- Files and folders are printed as paths from the project's top. Those outside it are absolute, and
  so is the folder in an entry's `cd`, unless the plan is asked for at the top. An entry has no `cd`
  rows if its command's folder has become a link to the working folder.
- The plan's `cd` and `stale record` spell a character that can't be shown as `$'\t'` or the like,
  which bash and zsh read, though some older shells don't. In a file's name it's shown as U+FFFD,
  and so it is in a step's command, unless it's a tab.
- The counts of steps in `plan`'s headline and after `next`'s entry have commas, as in 19,999.

### Files and projects
- A file that changes while it's read stops the command.
- A project inside another's folder is a separate project.
- Folders that share .stale.json through a symbolic link take turns to change it. Each reads the
  recorded names from its own top. A hard link to .stale.json becomes a mere copy at the next save.
- Records that belong to another user are refused, unless that's root or the working folder's owner.
