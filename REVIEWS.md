# Reviews

## 2027-01-07, of 72ef513

I read the code and claims, and ran the built program. I found two bugs, both with patterns.

These worked: odd step names, file names and setting values, typed back in from the plan; touches,
and an edit that keeps the size and time; damaged or cut-short records, and a broken link to them;
60 records at once; 200 runs of `set` under a kill timer; a file that grows or is replaced while
it's read; broken links; a project inside another; a pipe as an input; `next` with hand edits and
from a subfolder; and a step with 50,000 outputs that a pattern reads (under 2 s for each command).
I couldn't try files or folders that may not be read, since I ran as root.

### Bug 1: a pattern drops a source that an output links to, so a stale output is called current

```console
$ stale init
$ mkdir raw; echo jan > raw/jan.csv; echo feb > raw/feb.csv
$ cat raw/*.csv > all.csv; ln -s raw/feb.csv latest.csv
$ stale record merge --match 'raw/*.csv' --out all.csv latest.csv
Recorded merge.
  match  raw/*.csv
  in     raw/jan.csv
  out    all.csv
  out    latest.csv
$ echo fixed > raw/feb.csv
$ stale status
current         all.csv     from merge
edited by hand  latest.csv  from merge

1 current, 1 edited by hand.
$ stale next
Nothing to redo.
```

**Right answer:** the record is refused, with exit code 2. NOTES.md says "A record is refused if an
output is a symbolic link to the step's input", and with `--in raw/*.csv` it is. If it's accepted,
`all.csv` has to be stale once `raw/feb.csv` changes (rules 1, 3 and 9). README.md bars a step's
own outputs from its matches, but `raw/feb.csv` is a source that the step read and never wrote.

**What it did:** it recorded the step without `raw/feb.csv`, and gave no warning. It then called
`all.csv` current though it holds the old data, and found nothing to redo.

### Bug 2: with many steps that use `**`, a command takes 41 s where half a second would do

There are 50,000 small files, `raw/day0/site0.csv` to `raw/day99/site499.csv`, and a step per site:

```sh
for i in $(seq 0 499); do
  stale record site$i --match "raw/**/site$i.csv" --out out/site$i.txt
done
```

| The steps' inputs | `status` | `next out/site0.txt` | `record site0` |
|-|-|-|-|
| `--match 'raw/**/siteN.csv'` | 42.6 s | 41.4 s | 41.3 s |
| `--match 'raw/*/siteN.csv'`, with the same matches | 0.7 s | 0.5 s | 0.5 s |
| The same files, listed with `--in` | 0.5 s | 0.4 s | 0.3 s |

**Right answer:** about a second, as in the other rows. README.md says that it's tested on far more
steps, and on as many matches.

**What it did:** its answers were right, but each such step adds 0.08 s to each of those commands.
The loop's first 40 records took 74 s. At that rate the whole loop takes about three hours, and
working through the redo list with `next` and `record` takes eleven. For the table I wrote the 500
records directly, having checked that the first 40 were just what `record` saves.

### For the owner to decide

Each of these follows README.md or NOTES.md, but could hurt a user. I saw each one. The worst is first.

1. **After a setting changes, the plan goes back to recommending the old command.** Record `top`
   with `--setting rows=2 --command 'head -n 2 raw.txt > top.txt'`, and run `stale set rows=3`. The
   plan says `adapt`, and then `stale record top --setting rows=3`. Do both, and later change
   `raw.txt`. Now it says `run head -n 2 raw.txt > top.txt`, and then `stale record top`. Do just
   that, and `top.txt` has two rows, but is current and shown as made with `rows=3`. Nothing warns.
   Should it keep saying `adapt` until `--command` is given again?
2. **A copied project still watches the original's outside files.** Record `--in ../data/raw`, copy
   the folder that holds both the project and `data`, and change the copy's `data/raw`. The copy's
   output stays current, since the name was saved as an absolute path.
3. **`**` skips a linked folder in silence.** With `raw/2027` linked to another place and
   `--match 'raw/**/*.csv'`, a new file there leaves the output current. The rule is settled, but
   should `record` say what it skipped?
4. **A hand edit can lose its flag unseen.** Edit an output, change an input, and record the step
   without running it. The output is current, with no warning.
5. **An unquoted command can turn a source into an output.** `--command sort -o sorted.txt raw.txt`
   is accepted. A change to `raw.txt` is then a hand edit, and there's nothing to redo.
6. **What's made from a hard link to a stale output is current.** So is what an outer project makes
   from a stale output of a project inside it.
7. **One bad name stops the report on the rest.** An output that becomes a link to its input stops
   even `status` of an unrelated output. A match that's replaced by a folder stops plain `status`.

README.md also warns that a build from before patterns drops them. When b217f13 is built with
today's toolchain, it refuses such records and leaves them alone.

## 2027-01-07, a second review, of 9a8b6c9

The code is the same as above, so I looked where that review didn't. I found three more bugs. None
loses data or calls a stale output current, and the last two are small.

These worked: following `next` to the end in 250 drawn projects on a real disk, with patterns, links
and deleted folders (3,021 redos, each step at most once a round, and the files always equal to a
fresh run's); records of over 1 GiB (139 steps with 50,000 matches each, about 30 s and 4 GB for a
report); a save that runs into a limit on file size; a project and a working folder whose names
aren't UTF-8; brackets, backslashes and accents in patterns; and settings with commas, `=`, spaces or
no value. In 1,500 runs of `status` while files and links came and went under a pattern, 21 stopped
at a broken link that had just been removed, and none crashed. I too ran as root.

### Bug 3: when an output links to a source, its step is taken to make that source

It needs no pattern, unlike bug 1, and the source isn't an input of the link's step.

```console
$ stale init
$ mkdir raw; echo jan > raw/jan.csv; echo feb > raw/feb.csv
$ cat raw/*.csv > all.csv
$ stale record merge --in raw/*.csv --out all.csv
$ echo feb > month.txt; ln -s raw/feb.csv latest.csv
$ stale record pick --in month.txt --out latest.csv
$ rm raw/feb.csv
$ stale status
stale           latest.csv  from pick
possibly stale  all.csv     from merge

1 stale, 1 possibly stale.
```

**Right answer:** `all.csv` is stale, since "raw/feb.csv is missing, and no step makes it". NOTES.md
says "A missing source makes its readers stale", and no redo of `pick` can bring that file back.

**What it did:** it gave a mere doubt, and `next` blamed only "latest.csv is missing". I also saw:

- If `merge` has `--match 'raw/*.csv'`, the deleted source still matches, so `stale record merge`
  is refused with "raw/feb.csv doesn't exist".
- If `raw/feb.csv` is changed instead, the cause for `merge` is "raw/feb.csv was edited by hand".
- A sound record is refused. After `stale record measure --in raw/*.csv --out sizes.txt` and
  `ln -s raw/feb.csv biggest.csv`, try `stale record pick --in sizes.txt --out biggest.csv`. It says
  "measure needs pick needs measure", though `measure` reads nothing that `pick` wrote.
- If two steps' outputs, `latest.csv` and `best.csv`, come to link to the same source, `status` and
  `next` stop with "newest and pick can't both make best.csv". Only `pick` lists that file.

NOTES.md refuses an output that links to its own step's input or to another output. These do neither.

### Bug 4: `record` says "No change for" a step that has just lost an input

```console
$ stale init
$ mkdir parts; echo ab > raw; echo a > parts/a; echo b > parts/b; cat parts/* > all
$ stale record split --in raw --out parts/*
$ stale record merge --in parts/* --out all
$ echo a > raw; rm parts/b    # split is redone, and now makes one part
$ stale record split --out parts/*
Recorded split.
  in   raw      changed
  out  parts/a  identical
  out  parts/b  no longer listed
No change for: merge
```

**Right answer:** "Now stale: merge". It read two files from `split`, and one is no longer made.

**What it did:** it printed the line that README.md shows for a cleared doubt, though SPEC.md clears
doubts only for identical results. `status` and `next` then rightly call `merge` stale.

### Bug 5: a link to standard output in a pattern's folder stops a piped command

Containers often have such links for logs.

```console
$ stale init
$ mkdir logs; echo 1 > logs/a.log; cp logs/a.log sum.txt; ln -s /dev/stdout logs/live.log
$ stale record sum --match 'logs/*.log' --out sum.txt
$ stale status | cat
stale: /proc/3121/fd/1: access is denied
```

**Right answer:** `sum.txt` is current, as it is without `| cat`. The link leads to a pipe, and
NOTES.md says that a pipe is no match. Python's `os.stat` follows the same link and finds the pipe.

**What it did:** it exited with 2, and didn't name the link. With its output sent to a file, `status`
calls `sum.txt` stale instead.

### For the owner to decide

I saw each of these, and none is in the earlier list. The worst is first.

1. **The plan never says to go back to the project's top.** `clean` runs `sh run.sh` in `prep`, and
   `table` runs the top's own `sh run.sh`. Follow the entry for `clean`, with its `cd prep`. The entry
   for `table` has no `cd`, so typing it runs the wrong script. `stale record table` then reports an
   identical result, and the old table is current. From inside `prep`, `next` still prints `cd prep`.
   Paths are from the top, as NOTES.md says, but should a `cd` be from the working folder?
2. **An output that a redo adds isn't tracked.** Record `split` with `--out parts/*`, and let a redo
   also write `parts/b`. The plan's `stale record split` leaves it out, so it's a source. A chart
   that's made from it stays current when the input of `split` changes. If a redo makes fewer parts,
   that `stale record split` is refused. Should outputs have patterns too?
3. **Renaming an output makes the old one's readers current.** With `c` stale and its reader possibly
   stale, record its step with `--out c2`, and leave `c` there. The reader is now current, though it
   holds the old data. `record` says that `c` is no longer listed, but not that a step still reads it.
4. **Outputs that are links into a store of contents collide.** That's how git-annex keeps files.
   If two of them have the same contents, they lead to one file, and `status` stops. Its advice is to
   rename one, which wouldn't change where they lead.
5. **Records that belong to another user are refused,** with "it belongs to another user", unless
   that's root or the working folder's owner. `stet doc io.save` says that a save makes a colleague's
   file yours, so one colleague's record could shut out the others. I saw only the refusal, after
   `chown`. README.md doesn't mention it.
6. **A linked folder isn't "any folder below".** With `results` linked to a place outside the project,
   `cd results` and then `stale record` says "not in a project", and advises `stale init`.
7. **Many patterns in one large folder are slow, even without `**`.** With 2,000 steps like
   `raw/siteN_*.csv` over 50,000 files, `next` takes 9 s. A cure for bug 2 might cover this too.
