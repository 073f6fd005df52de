# stale

`stale` is for anyone whose charts and tables come from scripts that are run by hand. It remembers
which inputs and settings produced each generated file. Later it tells you what needs redoing, in
what order and why. You still run your scripts yourself, and it only keeps the records.

To install it, run `stet build`, and copy `tmp/main` to a folder on your PATH under the name
`stale`.

## An example

A *step* is one run of a script, which reads some files (its inputs) and writes others (its
outputs). Start a project in an empty folder, and record each step just after you run it. The record
keeps a *fingerprint* of each file's contents, so merely touching a file changes nothing. List a
script among its step's inputs, so that a change to the script counts too.

```console
$ stale init
Started a project. Its records are kept in .stale.json.
$ printf 'pear\napple\nfig\n' > raw.txt
$ sort raw.txt > clean.txt
$ stale record clean --in raw.txt --out clean.txt --command 'sort raw.txt > clean.txt'
Recorded clean.
  in   raw.txt
  out  clean.txt
$ head -n 2 clean.txt > top.txt
$ stale record top --in clean.txt --out top.txt --setting rows=2
Recorded top.
  in   clean.txt
  set  rows=2
  out  top.txt
```

When an input changes, ask what follows from it.

```console
$ printf 'fig\npear\napple\n' > raw.txt
$ stale status
stale           clean.txt  from clean
possibly stale  top.txt    from top

1 stale, 1 possibly stale.
$ stale plan
2 steps to redo, of which 1 may turn out not to need it.

1. clean (stale)
   why   raw.txt has changed
   run   sort raw.txt > clean.txt
   then  stale record clean

2. top (possibly stale)
   why   raw.txt has changed -> clean -> clean.txt may change
   then  stale record top
```

To work through a long list, ask for just its first step after each record.

```console
$ stale next
clean (stale)
   why   raw.txt has changed
   run   sort raw.txt > clean.txt
   then  stale record clean

1 more step after that.
```

Here the redone step gives an identical result, which clears the doubt about `top`.

```console
$ sort raw.txt > clean.txt
$ stale record clean
Recorded clean.
  in   raw.txt    changed
  out  clean.txt  identical
No change for: top
$ stale plan
Nothing to redo.
```

A setting is out of date only when you ask for another value with `stale set`, which makes its steps
stale. (If your settings live in a file, list that file as an input.) The plan also flags an output
that you edited by hand, before you'd overwrite it.

```console
$ echo plum >> top.txt
$ stale set rows=3
Set rows=3 for top.
$ stale plan
1 step to redo.

!  top.txt was edited by hand. Copy it somewhere safe first: redoing top will overwrite it.

1. top (stale)
   why   rows has changed from 2 to 3
   then  stale record top --setting rows=3
```

A recorded command may spell out a setting's old value, so while a new one is wanted, the plan says
`adapt` in place of `run`. Add `--command` to the record once you've adapted it. If a record changes
a value without that, the command gets a lasting mark: `plan`, `next` and `show` say `adapt`, and
the `then` row gives all of the step's settings, until a record gives `--command`.

Each entry can be typed in the folder where you asked for it. If its command was recorded in
another, the entry has a `cd` to go there, and ends with `cd -` to bring you back.

## Patterns

If a script reads whatever is in a folder, record the pattern itself, so that a new file is noticed.
**Quote it,** or the shell will expand it first. This example starts a project of its own.

```console
$ mkdir months && cd months
$ stale init
Started a project. Its records are kept in .stale.json.
$ mkdir raw
$ echo 'jan,31' > raw/jan.csv
$ echo 'cat raw/*.csv > all.csv' > merge.sh
$ sh merge.sh
$ stale record merge --in merge.sh --match 'raw/*.csv' --out all.csv
Recorded merge.
  match  raw/*.csv
  in     merge.sh
  in     raw/jan.csv
  out    all.csv
$ echo 'feb,28' > raw/feb.csv
$ stale plan
1 step to redo.

1. merge (stale)
   why   raw/feb.csv is new, and matches raw/*.csv
   then  stale record merge
```

| In a pattern | It matches |
|-|-|
| `*` | Any run of characters within a name. |
| `?` | One character. |
| `**`, as a whole part | Any number of folders, even none. At the end, it's every file below. It doesn't enter symbolic links to folders. |
| Anything else, even brackets | Itself. Case counts. |

- Only files match, and links to files. The step's own outputs and .stale.json never do. No wildcard
  matches the leading dot of a name.
- A pattern is read from the working folder. It's refused if it has no wildcard, has `..` after one,
  or matches nothing when you type it.
- A later record keeps the patterns and matches them afresh. `--match` can be repeated, and replaces
  all the patterns. `--in` replaces only the listed files, and `--no-match` drops the patterns and
  their matches.
- Another step's output that fits is a match even while it's deleted, or through a symbolic link.
  The pattern's step depends on that step at once, without being recorded again.

## Commands

| Command | What it does |
|-|-|
| `init` | Starts a project in this folder. The other commands work here and in any folder below. |
| `record STEP --in FILE... --out FILE...` | Records a step that you've just run. It also takes `--match PATTERN` and `--setting NAME=VALUE`, any number of times, `--no-match` and `--command TEXT`. What you leave out is as it was last time. |
| `set NAME=VALUE... [--step STEP]` | Changes settings, for every step that has them or for one. |
| `status [--check] [FILE...]` | Labels every output. With `--check`, it exits with 1 unless all are current. |
| `plan [FILE...]` | Lists the steps that need redoing, or may, in order and with their chains of causes. This is the *redo list*. |
| `next [FILE...]` | Prints just the plan's first step, and counts the rest. If that step would overwrite a hand edit, the plan's warning comes first. |
| `show [FILE...]` | Prints the inputs and settings that produced each output. |
| `forget STEP` | Drops a step's record, and leaves its files alone. |

Given some outputs, `status`, `plan` and `next` look only at their steps and the steps that those
depend on. A command that can't do what was asked exits with 2.

In a record, the first bare word is the step's name, and has to come before `--in` and `--out`.
`--command`, `--setting`, `--match` and `--no-match` each end the list of files before them, and
another `--in` or `--out` goes on with its list. Any bare word after one of those four and its value
is refused, unless it's the step's name. So **quote a command or a value of several words,** as in
`--command 'python clean.py'`.

| Label | Meaning |
|-|-|
| edited by hand | Its contents aren't what its step was recorded as making. This outranks the rest. |
| stale | It's missing, one of its step's inputs or settings has changed, or a pattern has a match that the step didn't read. |
| possibly stale | Nothing that its step used is known to differ, but an earlier redo may change an input. |
| current | None of those. |

`record` takes your word that the step has just run, on the files as they are now. It doesn't ask
before it takes an edited output, since it can't tell an edit from a new run. If you run a step and
forget to record it, its new results look like hand edits.

A record is refused if one of its files doesn't exist, or is .stale.json, by that name or through
symbolic links. It's also refused if it would tangle the steps in one of these ways:

- Two steps would make the same file.
- A step would depend on itself, as it does if its script rewrites an input in place, or if there's
  a loop through any step's pattern.
- An output is a symbolic link to its step's input or match, or to another output.

If a tangle arises later, as when you make such a link, `status`, `plan`, `next` and `show` stop
until you undo it or mend the step's record.

## Limits

**Recording**

- An unquoted command can't always be refused, since its `-i` or `-o` looks like your own option. So
  `--command sort -o sorted.txt raw.txt` records both files as outputs. If the step hasn't been
  named yet, the command's second word is taken for its name.
- Recording a step without running it takes its hand edits as results. There's no warning if an
  input or setting also changed, or was added or dropped.
- An output that a redo adds isn't tracked until you list it with `--out`.
- Renaming an output makes the old file a *source*, which is a file that no step makes. What was
  made from the old file can then become current.

**Files, folders and links**

- A copy of a project still watches the original's outside files, since their paths are absolute.
- A linked folder that leads outside the project isn't in the project, so `stale` won't find your
  records from there.
- An output that's a symbolic link stands for the file that it leads to, so its step is taken to
  make that file.
- A hard link to an output is a separate file, so what's made from it can be current while the
  output is stale.
- A command stops if it can't read a file that it needs, or a folder that any step's pattern has to
  search.

**Patterns**

- A link to standard output under a pattern stops a command whose output is piped.
- A match that becomes a folder stops the report, until its step is recorded again.
- Thousands of patterns in one large folder take seconds.

**The plan's commands**

- A command is printed as it was recorded, so an entry can't bring you back if its command changes
  folder itself. Record such a command in parentheses, as in `--command '(cd prep && make)'`.
- The plan doesn't check that a command's folder is still there, and still in the project.

**Older builds**

- This build reads the records of older ones. A build from before patterns refuses any steps that
  this one has saved, even if none has a pattern. A later one from before the lasting `adapt` mark
  refuses the records while any command has that mark, and marks none itself. Neither changes
  records that it refuses.

## What's proved, and what's only tested

### What's proved

The compiler proves these rules for any records, fingerprints and matches. Most of those about
labels and the redo list are stated in src/promises.stet.

- **You can trust "current".** An output is current only if it, its step's inputs and its step's
  settings are all as recorded, its step has read every match, and none of those inputs is stale or
  possibly stale.
- **Nothing is stale without a reason.** An output is stale only if it's missing or a change to its
  step is known, and possibly stale only if a step on the redo list makes one of its inputs. When
  all is as recorded again, as after a redo with identical results, the doubts are cleared.
- **The redo list is complete and in order.** The step of every stale or possibly stale output is on
  it once, and never before a step that it depends on. Each has a cause, and every change that a
  cause names is a real difference from the record.
- **Hand edits are flagged first.** Every output whose contents differ from its record is labeled as
  edited by hand, and is flagged before its step is recommended.
- **`next` agrees with the list.** It picks the first step, and finds every hand edit to that step's
  outputs. It finds nothing to redo only if the list is empty.
- **Naming outputs changes no label.** It only leaves out steps that they don't depend on.
- **Your other records are left alone.** `record` and `forget` change only the step that you name,
  and `set` changes only wanted values. A refused record saves nothing, and `status`, `plan`, `next`
  and `show` write to no file.
- **No stray word becomes a file.** A word of a record is taken for a file only if nothing but other
  files stands between it and its `--in` or `--out`.

### Where the proofs stop

The proofs trust what they're handed: the split command line, the steps, the fingerprints, the
matches and where links lead. So an output can be wrongly called current if the search misses a
file, or if a record leaves one out. They end before anything is put into words or written to the
disk, and they don't rule out a refusal or a crash in place of an answer. If a file with two names
changes while a command runs, a cause may name the wrong kind of change.

### What's only tested

- Only tests check how `stale` finds its facts: loading every step, taking fingerprints, following
  links, finding a pattern's matches and finding the step that makes a named output.
- Only tests check the rest of the command line, that `record` and `set` store all that you gave
  them, and that a sound record is accepted and an unsound one refused. Tangles are looked for on
  every run of `record`, `status`, `plan`, `next` and `show`.
- Only tests check the exit codes and what's printed. That includes "Now stale", the choice of `run`
  or `adapt`, that the plan gives all of a step's causes, and that an entry works as it's printed.
- Only tests check that your files are never changed, and that your records are never lost or half
  written.

The tests compare the commands with a separate model, on generated histories of four steps. They
also run two commands at once, cut the power during saves, type plans into a shell and run this
page's examples. The largest have 20,000 steps, 50,000 matches, 500 patterns and a file of 1 GB.

To check it all, run `stet prove --thorough`, and then `stet test --thorough --scripts`.
