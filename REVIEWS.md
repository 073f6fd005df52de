# Reviews

## 2027-01-07, of 72ef513

I read the code and claims, and ran the built program. I found two bugs, both with patterns.

These worked: odd step names, file names and setting values, typed back in from the plan; touches,
and an edit that keeps the size and time; damaged or cut-short records, and a broken link to them;
60 records at once; 200 runs of `set` under a kill timer; a file that grows or is replaced while
it's read; broken links; a project inside another; a pipe as an input; `next` with hand edits and
from a subfolder; and a step with 50,000 outputs that a pattern reads (under 2 s for each command).
I couldn't try files or folders that may not be read, since I ran as root.

### Bug 1: a pattern drops a source that an output links to, so a stale output is called current

```console
$ stale init
$ mkdir raw; echo jan > raw/jan.csv; echo feb > raw/feb.csv
$ cat raw/*.csv > all.csv; ln -s raw/feb.csv latest.csv
$ stale record merge --match 'raw/*.csv' --out all.csv latest.csv
Recorded merge.
  match  raw/*.csv
  in     raw/jan.csv
  out    all.csv
  out    latest.csv
$ echo fixed > raw/feb.csv
$ stale status
current         all.csv     from merge
edited by hand  latest.csv  from merge

1 current, 1 edited by hand.
$ stale next
Nothing to redo.
```

**Right answer:** the record is refused, with exit code 2. NOTES.md says "A record is refused if an
output is a symbolic link to the step's input", and with `--in raw/*.csv` it is. If it's accepted,
`all.csv` has to be stale once `raw/feb.csv` changes (rules 1, 3 and 9). README.md bars a step's
own outputs from its matches, but `raw/feb.csv` is a source that the step read and never wrote.

**What it did:** it recorded the step without `raw/feb.csv`, and gave no warning. It then called
`all.csv` current though it holds the old data, and found nothing to redo.

### Bug 2: with many steps that use `**`, a command takes 41 s where half a second would do

There are 50,000 small files, `raw/day0/site0.csv` to `raw/day99/site499.csv`, and a step per site:

```sh
for i in $(seq 0 499); do
  stale record site$i --match "raw/**/site$i.csv" --out out/site$i.txt
done
```

| The steps' inputs | `status` | `next out/site0.txt` | `record site0` |
|-|-|-|-|
| `--match 'raw/**/siteN.csv'` | 42.6 s | 41.4 s | 41.3 s |
| `--match 'raw/*/siteN.csv'`, with the same matches | 0.7 s | 0.5 s | 0.5 s |
| The same files, listed with `--in` | 0.5 s | 0.4 s | 0.3 s |

**Right answer:** about a second, as in the other rows. README.md says that it's tested on far more
steps, and on as many matches.

**What it did:** its answers were right, but each such step adds 0.08 s to each of those commands.
The loop's first 40 records took 74 s. At that rate the whole loop takes about three hours, and
working through the redo list with `next` and `record` takes eleven. For the table I wrote the 500
records directly, having checked that the first 40 were just what `record` saves.

### For the owner to decide

Each of these follows README.md or NOTES.md, but could hurt a user. I saw each one. The worst is first.

1. **After a setting changes, the plan goes back to recommending the old command.** Record `top`
   with `--setting rows=2 --command 'head -n 2 raw.txt > top.txt'`, and run `stale set rows=3`. The
   plan says `adapt`, and then `stale record top --setting rows=3`. Do both, and later change
   `raw.txt`. Now it says `run head -n 2 raw.txt > top.txt`, and then `stale record top`. Do just
   that, and `top.txt` has two rows, but is current and shown as made with `rows=3`. Nothing warns.
   Should it keep saying `adapt` until `--command` is given again?
2. **A copied project still watches the original's outside files.** Record `--in ../data/raw`, copy
   the folder that holds both the project and `data`, and change the copy's `data/raw`. The copy's
   output stays current, since the name was saved as an absolute path.
3. **`**` skips a linked folder in silence.** With `raw/2027` linked to another place and
   `--match 'raw/**/*.csv'`, a new file there leaves the output current. The rule is settled, but
   should `record` say what it skipped?
4. **A hand edit can lose its flag unseen.** Edit an output, change an input, and record the step
   without running it. The output is current, with no warning.
5. **An unquoted command can turn a source into an output.** `--command sort -o sorted.txt raw.txt`
   is accepted. A change to `raw.txt` is then a hand edit, and there's nothing to redo.
6. **What's made from a hard link to a stale output is current.** So is what an outer project makes
   from a stale output of a project inside it.
7. **One bad name stops the report on the rest.** An output that becomes a link to its input stops
   even `status` of an unrelated output. A match that's replaced by a folder stops plain `status`.

README.md also warns that a build from before patterns drops them. When b217f13 is built with
today's toolchain, it refuses such records and leaves them alone.
