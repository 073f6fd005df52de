# stale

`stale` remembers which inputs and settings produced each generated file, and then says what needs
redoing, in what order and why. You run your scripts yourself, and it only keeps the records.

Build it with `stet build`, and copy `tmp/main` to a folder on your PATH, as `stale`.

## An example

Record each step just after you run it. List a script among its step's inputs, so that a change to
the script counts too.

```console
$ stale init
Started a project. Its records are kept in .stale.json.
$ printf 'pear\napple\nfig\n' > raw.txt
$ sort raw.txt > clean.txt
$ stale record clean --in raw.txt --out clean.txt --command 'sort raw.txt > clean.txt'
Recorded clean.
  in   raw.txt
  out  clean.txt
$ head -n 2 clean.txt > top.txt
$ stale record top --in clean.txt --out top.txt --setting rows=2
Recorded top.
  in   clean.txt
  set  rows=2
  out  top.txt
```

When an input changes, ask what follows from it.

```console
$ printf 'fig\npear\napple\n' > raw.txt
$ stale status
stale           clean.txt  from clean
possibly stale  top.txt    from top

1 stale, 1 possibly stale.
$ stale plan
2 steps to redo, of which 1 may turn out not to need it.

1. clean (stale)
   why   raw.txt has changed
   run   sort raw.txt > clean.txt
   then  stale record clean

2. top (possibly stale)
   why   raw.txt has changed -> clean -> clean.txt may change
   then  stale record top
```

To work through a long list, ask for just its first step after each record.

```console
$ stale next
clean (stale)
   why   raw.txt has changed
   run   sort raw.txt > clean.txt
   then  stale record clean

1 more step after that.
```

Here the redone step gives an identical result, which clears the doubt about `top`.

```console
$ sort raw.txt > clean.txt
$ stale record clean
Recorded clean.
  in   raw.txt    changed
  out  clean.txt  identical
No change for: top
$ stale plan
Nothing to redo.
```

A new setting makes its steps stale, and a hand edit is flagged before you'd overwrite it.

```console
$ echo plum >> top.txt
$ stale set rows=3
Set rows=3 for top.
$ stale plan
1 step to redo.

!  top.txt was edited by hand. Copy it somewhere safe first: redoing top will overwrite it.

1. top (stale)
   why   rows has changed from 2 to 3
   then  stale record top --setting rows=3
```

A recorded command may spell out a setting's old value, so while a new one is wanted, the plan says
`adapt` in place of `run`. Add `--command` to the record once you've adapted it. If a record changes
a value without that, `plan`, `next` and `show` go on saying `adapt`, and the `then` row gives all of
the step's settings, until a record gives `--command`.

Each entry can be typed in the folder where you asked for it. If its command was recorded in another,
the entry has a `cd` to go there, and ends with `cd -` to bring you back.

## Patterns

If a script reads whatever is in a folder, record the pattern itself, so that a new file is noticed.
**Quote it,** or the shell will expand it first.

```console
$ stale record merge --in merge.py --match 'raw/*.csv' --out all.csv
Recorded merge.
  match  raw/*.csv
  in     merge.py
  in     raw/jan.csv
  out    all.csv
$ cp ~/feb.csv raw/
$ stale plan
1 step to redo.

1. merge (stale)
   why   raw/feb.csv is new, and matches raw/*.csv
   then  stale record merge
```

| In a pattern | It matches |
|-|-|
| `*` | Any run of characters within a name. |
| `?` | One character. |
| `**`, as a whole part | Any number of folders, even none. At the end, it's every file below. It doesn't enter symbolic links to folders. |
| Anything else, even brackets | Itself. Case counts. |

- Only files match, and links to files. The step's own outputs and .stale.json never do. No wildcard
  matches the leading dot of a name.
- A record is refused if one of its outputs is a symbolic link to a file that its pattern matches.
- A pattern is read from the working folder. It's refused if it has no wildcard, has `..` after one,
  or matches nothing when you type it.
- A later record keeps the patterns and matches them afresh. `--match` can be repeated, and replaces
  all the patterns. `--in` replaces only the listed files, and `--no-match` drops the patterns and
  their matches.
- Another step's output that fits is a match even while it's deleted, or through a symbolic link.
  The pattern's step depends on that step at once, without being recorded again.

## Commands

| Command | What it does |
|-|-|
| `init` | Starts a project in this folder. The other commands work here and in any folder below. |
| `record STEP --in FILE... --out FILE...` | Records a step that you've just run. It also takes `--match PATTERN` and `--setting NAME=VALUE`, any number of times, `--no-match` and `--command TEXT`. What you leave out is as it was last time. |
| `set NAME=VALUE... [--step STEP]` | Changes settings, for every step that has them or for one. |
| `status [--check] [FILE...]` | Labels every output. With `--check`, it exits with 1 unless all are current. |
| `plan [FILE...]` | Lists the steps to redo, in order, with their chains of causes. |
| `next [FILE...]` | Prints just the plan's first step, and counts the rest. If that step would overwrite a hand edit, the plan's warning comes first. |
| `show [FILE...]` | Prints the inputs and settings that produced each output. |
| `forget STEP` | Drops a step's record, and leaves its files alone. |

Given some outputs, `status`, `plan` and `next` look only at their steps and the steps that those
depend on. A command that can't do what was asked exits with 2.

In a record, the first bare word is the step's name, and has to come before `--in` and `--out`.
`--command`, `--setting`, `--match` and `--no-match` each end the list of files before them, and
another `--in` or `--out` goes on with its list. Any bare word after one of those four and its value
is refused, unless it's the step's name. So **quote a command or a value of several words,** as in
`--command 'python clean.py'`.

| Label | Meaning |
|-|-|
| edited by hand | Its contents aren't what its step was recorded as making. This outranks the rest. |
| stale | It's missing, one of its step's inputs or settings has changed, or a pattern has a match that the step didn't read. |
| possibly stale | Nothing that its step used is known to differ, but an earlier redo may change an input. |
| current | None of those. |

`record` takes your word that the step has just run, on the files as they are now. If you run a step
and forget to record it, its new results look like hand edits.

## Limits

- An unquoted command can't always be refused. It may itself go on with `-i` or `-o`, and nothing
  can tell that from your own options, so `--command sort -o sorted.txt raw.txt` records both files
  as outputs. If the step hasn't been named yet, the command's second word is taken for its name.
- Recording a step without running it takes its hand edits as results. There's no warning if an
  input or setting also changed, or was added or dropped.
- An output that's a symbolic link stands for the file that it leads to, so its step is taken to make
  that file.
- A hard link to an output is a separate file, like a copy.
- A file that can't be read stops the report, as does an output that has become a symbolic link to
  its step's input or match, or to another output. So does a folder that any step's pattern has to
  search, if it can't be read.
- An entry can't bring you back if its command changes folder itself. Record such a command in
  parentheses, as in `--command '(cd prep && make)'`. And the plan doesn't check that a command's
  folder is still there, and still in the project.
- While a command is to be adapted because a record changed a setting, older builds of `stale` refuse
  the records.
- A build of `stale` from before patterns ignores them, and drops them if it saves the records.

## What's proved, and what's only tested

### Proved

These hold for any records, any fingerprints and any matches that the search finds. A *new match* is
a file that the search finds for a step's pattern, and that the step didn't read. A setting differs
from the record only when `stale set` has asked for another value.

A record's command line, once it's been split into options and bare words (src/arguments.stet):

- The files that are taken as inputs are exactly the words between each `--in` and the next option,
  in order. The same goes for outputs and `--out`.
- Those lists are refused exactly when a bare word, other than the step's name, is in neither.

The labels (src/promises.stet):

- An output is current only if it, its step's inputs and its step's settings are all as recorded,
  and none of those inputs is a stale or possibly stale output.
- While a step has a new match, none of its outputs is current, and it's on the redo list.
- If every file's fingerprint and every setting is as recorded, and no match is new, nothing is
  stale or needs redoing.
- An output is current again as soon as it and all that its step used are as recorded, any inputs
  that other steps make are current, and its step has no new match. That's what clears doubts after
  an identical result.
- An output that wasn't edited by hand is stale exactly when a change is known: it's missing, its
  step has a new match, or one of its step's settings or inputs differs from the record. A missing
  input counts as a change, unless it's a deleted output whose step last made just what was read.
- An output is possibly stale only if one of its inputs isn't current, and is made by a step on the
  redo list.
- If you name outputs to `status`, `plan` or `next`, it looks at their steps and at every step that
  those depend on. Naming them changes no label, and doesn't change which of those steps need redoing.

The redo list (src/promises.stet, src/pipeline.stet, src/plan.stet and src/causes.stet):

- The step of each stale or possibly stale output is on the redo list. No step is on it twice, or
  before a step that it depends on, whether for an input or for a new match.
- Each output whose fingerprint differs from its record is labeled as edited by hand, and the redo
  list flags it before its step.
- Each listed step has a cause, and each change that's given is a real difference from the record.
- A chain starts at a real change to its first step, and ends at the step that makes the input in
  doubt. Each step on it, named or only counted, is on the redo list and reads an output of the one
  before.
- `next` picks the first step on the redo list, and none of that step's inputs is in doubt. It finds
  every hand edit to that step's outputs.
- `next` finds nothing to redo only if the list is empty, and then no output is stale or possibly
  stale.

The records (src/commands.stet, src/project.stet and src/main.stet):

- `record` and `forget` don't lose, change or add the record of any step but the one that's named.
- `set` changes nothing but wanted values: only in the chosen steps, and only to what was typed for
  that setting.
- A record without `--command` keeps the step's command and its folder. If it changes a setting's
  recorded value, it marks the command as one to adapt, and it never removes that mark. That a marked
  command is printed with `adapt`, and that nothing else marks one, is only tested.
- None of the three succeeds without saving, and `status`, `plan`, `next` and `show` write to no file.
- If `record` refuses a step, or stops at a file that it can't read, it hasn't begun to save.
- The records that a command changes are loaded only after a lock has been taken.
- Only the two functions that save the records write to the disk, apart from taking the lock. That
  they write to .stale.json, and to none of your files, is only tested.

### Where the proofs stop

The proofs trust what they're handed: the split command line, the steps, the fingerprints, the
matches and where links lead. So an output can be wrongly called current if the search misses a
file, or if a record leaves one out.

The proofs end before the labels, lists and causes are put into words, and before the records are
written. They don't rule out a refusal or a crash in place of an answer. And if a file with two
names changes while a command runs, a cause may name the wrong kind of change.

### Only tested

- Taking fingerprints (so that a touch changes nothing), following links, and finding the step that
  makes a named output.
- Reading a pattern, and finding and sorting its matches, including deleted outputs and sources that
  an output links to.
- That every step in the records is handed on, unchanged, to be ordered and labeled.
- That `record` puts the right files and values in its own step's record, and that `set` reaches
  every step that it should.
- That the plan gives all of a step's causes.
- That `next` prints the same entry and causes as `plan` does for the same files, flags no other
  outputs, and counts the remaining steps correctly.
- That a sound record is accepted, and that an unsound one is refused, apart from the stray words
  above.
- That the records are loaded as they were saved, and are never lost or half written. That includes
  taking the right lock, and holding it until the save.
- The rest of reading the command line: splitting it, finding the step's name, patterns, settings and
  command, and which word a refusal names.
- The printed text and the exit codes, including the warning from `record`, and its "Now stale" and
  "No change for".
- That an entry works as it's printed: its `stale record`, and its `cd` there and back.

The tests compare `record`, `status`, `plan` and `show` with a separate model on generated histories
of four steps. In those the analyst edits and deletes files, changes settings, forgets steps, changes
their lists of files and their patterns, adds matches, records old values, gives commands again,
reads through a link, and names outputs. Each of those plans is also compared with what `next`
prints. Other tests run two commands at once, cut the power during saves, and type plans into a
shell. They run the built program on 20,000 steps, on 50,000 matches, on 500 `**` patterns over
50,000 files, and on a file of 1 GB.

### Checked at run time

`record`, `status`, `plan`, `next` and `show` stop if two steps make one file, or if a step depends
on itself. `record` also checks that its files exist, and that none of them is .stale.json, by that
name or through symbolic links.
