# intake

Opens documents within documents. It hands each file in a folder to a helper program, which returns text, child files or a request for a password, and then does the same with the children. The result is a catalog of all the text, every path by which each file was found, and everything that couldn't be opened.

## Running it

    stet build    # writes tmp/main

    mkdir -p tmp/inbox && echo 'meet at noon' > tmp/inbox/memo.txt
    zip -qj -P sesame tmp/inbox/safe.zip tmp/inbox/memo.txt
    tmp/main tmp/inbox tmp/catalog --helper helpers/mail_and_archives.py

That reports `safe.zip: 1 locked`. Supply the password, and then look for where some words came from:

    echo sesame > tmp/passwords
    tmp/main tmp/inbox tmp/catalog --helper helpers/mail_and_archives.py --passwords tmp/passwords
    cd tmp/catalog && grep -F "$(grep -rl noon text)" catalog.json

| Option | Default | |
|-|-|-|
| `--helper PROGRAM` | | Opens files. Repeat it to try several in turn |
| `--passwords FILE` | | One on each line. Lines that are added during a run wake the locked files |
| `--max-depth N` | 10 | How many levels to open below each original |
| `--max-size SIZE` | 1G | How much may come out of each original. Text costs its size, and a file costs its size, its path and 4 KiB |
| `--jobs N` | 4 | How many files to work on at once, up to 1,024 |
| `--queue N` | 64 | No new original is taken in while this many files are waiting. Children are never held back |
| `--timeout DURATION` | 5m | The limit on each run of a helper |
| `--retry-failed` | | Tries the files that failed before, as after adding a helper |
| `--watch` | | Keeps running, and takes in originals as they arrive |

Each run carries on from the last, even after a crash, and a larger budget picks up where a smaller one stopped. It exits with 0 if every original is complete, 1 if some need attention, and 2 if it couldn't do its work.

## The catalog
The catalog's folder has each distinct file in files/, its text in text/, the saved progress in journal/, and catalog.json, which has an entry on each line:

- `originals`: each one's `name`, whether it's `complete`, and its `problems`. A problem has a `path`, and is `locked`, `failed`, `too_deep`, `too_large`, `skipped` (the size budget ran out first) or `waiting` (the work isn't finished).
- `files`: each one's `sha256` and `size`, where it's `stored`, where its `text` is, and all its `paths`. A path is a list of names, starting with the original's.
- `unread`: what's in the inbox and hasn't been taken in, and why.

## Helpers
helpers/mail_and_archives.py needs Python 3.9, and opens mail, mbox, zip (but not with AES), tar, gzip, bzip2, xz and UTF-8 text. For PDF or anything else, add a helper of your own.

A helper is run as `PROGRAM FILE`, and mustn't change that file. Its standard input is empty, or has one password and a newline. It writes these records to standard output, each beginning with a line, and exits with 0:

| Line | Meaning |
|-|-|
| `text N` | N bytes of the file's text follow. Repeat it to send more |
| `file NAME` | Starts a child file |
| `data N` | N bytes of the latest child follow. Repeat it to send more |
| `failure MESSAGE` | Some or all of the file couldn't be read. The rest of the reply is kept |
| `locked` | It needs a password, or a different one. The rest of the reply is dropped |
| `unknown` | The next helper should try. The rest of the reply is dropped |

The size budget is enforced on this output as it arrives. Nothing limits a helper's own memory or temporary files, and it runs with your rights on files that strangers sent, so consider wrapping it in a sandbox.

## What's proved, and what's tested
Proved, about the bookkeeping:
- An original is complete only if every file inside it, at any depth, has a helper's answer with no failure. Its entry has a problem exactly when it isn't complete.
- Wherever a file is opened, each child in its answer gets a place of its own below it, with the right name. Spelling those places out as paths is only tested.
- The files listed under an original never add up to more than its size budget, and none past its depth budget is opened there. Its entry reports each file that's too deep, and reports `too_large` if the size budget stopped it.
- The schedule never has more jobs out than `--jobs`. It always gives one if there's work and nothing is running, and it accepts a child however full the queue is.
- The schedule never starts a file that's already running, or leaves a locked one asleep once it's been told of a new password.

Checked on every call: a file gets only one answer in a run, and neither side of the pipeline ever has to wait to send to the other.

The rest is only tested. That includes applying an answer at every path (against a plain model), the tasks and their orders, running and stopping helpers, reading passwords, writing the JSON, and recovery from kills, power cuts and disk errors (by simulation). The scripts in test/ use real mail, archives and full-size bombs.
