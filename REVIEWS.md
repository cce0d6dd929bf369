# Reviews

## 2027-01-08, of b42f0d8
Three bugs were seen in the built program. All of them involve `--corrected`.

### What was tried
- About 5,000 random histories of recalls, corrections, rebuilds, deletions and restorations, with
  and without gaps, judged by the data that each file really held. Each was also run with kills and
  disk errors at its moves, and the two outcomes compared. No bad data stayed, no rebuild lacked an
  input that it was promised, and every uninterrupted `apply` matched its preview.
- The edges of an incident, zones and clock changes. Names with newlines, control characters, 255
  bytes or invalid UTF-8. Notes that are cut short, or have repeated or escaped fields. Links, pipes
  and sockets, one pipeline inside another, and two recalls at once. None gave a bug.
- 480,000 counter files, one note with that many inputs, 20,000 FILEs, a chain of 40,000 results
  and a correction of 1.2 GB. The slowest run took 18 s.

### Bugs, worst first
The folders are the demo's. `g` and `h` are in out/hourly, `r` is in out/regional and `d` is in
out/daily. `a`, `b`, `c` and `e` are in raw. `h = [a, b]` means that `h` is there, with its marker
and a note that lists those inputs. `d` was sent to billing. To kill a run at its Nth move:

    strace -f -o /dev/null -e trace=renameat2 -e inject=renameat2:signal=KILL:when=N tmp/main apply …

**1. Finishing an interrupted `--corrected --allow-gaps` drops its rebuilds, and loses the daily
total without naming it.**
- Input: `g = [a, b]`, `h = [c]`, `r = [g, h]` and `d = [r]`, with `b` gone. Run
  `apply P raw/a --allow-gaps`, and rebuild `r = [h]` and `d = [r]`. Put a correction in resent/a.
  Run `apply P --corrected resent --allow-gaps`, killed at move 4, and then the same command again.
- Right: what it does when it isn't killed. `a` and `h` are requeued, `g`, `r` and `d` are to be
  rebuilt and are short, and `d` is listed as sent. A correction never costs a result (NOTES.md,
  rule 11), and the same command finishes one that's cut short (rules 7 and 13).
- Seen: the second run says "Done" and exits with 0. It puts `a` in place, requeues nothing, and
  lists only `out/hourly/g: it needs raw/b (gone)`. `d` has been withdrawn, is in no section of that
  report, and won't be rebuilt. `r` stays uncorrected, with no marker. Sending the correction again
  is refused, as "that's already there".
- Killed at move 1 or 3, `d` stays, but the correction still reaches no result. At 3, `d` and `r`
  are left without markers. A disk error in place of the kill drops the rebuilds too.

**2. If an input is deleted before an interrupted correction is finished, finishing it destroys the
last copy of that input, and abandons the withdrawn results.**
- Input: `h = [a, b]` and `d = [h]`. Run `apply P raw/a`, and rebuild `h = [b]` and `d = [h]`. Put a
  correction in resent/a. Run `apply P --corrected resent`, killed at move 5. With the stages still
  paused, delete raw/b, as a nightly clean-up would. Run the same command again.
- Right: `h` and `d` are rebuilt or put back (rule 11), and no file is lost (rule 7). A copy of `b`
  was still in `.recall/staged` when the second run began. At the least, `d` is named (rule 5).
- Seen: "Done" and exit 0, with nothing requeued, and no copy of `b` left anywhere. `h` is listed as
  `it needs raw/b (gone)`, which README.md says means that it "stays as it is". But `h` and `d` have
  both been withdrawn, and `d` is in no section of that report.

**3. Recalling a correction withdraws a result that never held its data.**
- Input: `h = [a, b]`, `g = [c]` and `d = [h, g]`. Run `apply P raw/a`, and rebuild `h = [b]` and
  `d = [h, g]`. Delete `g` and `c`, but keep the note. Put a correction in resent/a, and run
  `apply P --corrected resent`, which redoes `h` and rightly leaves `d` as it is. The correction
  turns out bad too, so run `apply P raw/a`, before or after `h` is rebuilt.
- Right: `d` stays. It holds only `b` and `c`, and SPEC.md says that unrelated results stay.
- Seen: `d` is withdrawn with its marker and note, and given up as `it needs out/hourly/g (gone)`.
  It's also listed as sent, so billing would be told that a good total is bad.

### For the owner to decide
Each of these was tried. Most are deliberate and documented, but could hurt a user.

**A total can be short, and the report doesn't say so.**
- A correction that's already in place is passed over. With `h = [a, b, c, e]` and `b` gone, recall
  `a`, correct it (`h` can't be rebuilt), and then recall `c` with `--allow-gaps`. `h` is rebuilt
  from `e` alone. Its line names `b`, but not the healthy raw/a. This is close to breaking rule 14.
- A correction that a result couldn't take, and that has since been deleted, isn't named when that
  result is redone later. This is NOTES.md's third question.
- What an earlier recall left out isn't named when the result is redone, nor added if it's restored.
- A result that was made while its bad input was out of the queue isn't redone for the correction,
  or named.
- A correction of `a` goes to no queue if the recall pulled it as `a.gz`.

**Bad data can stay or come back, after "Done".**
- A bad file that arrives while a recall only has its requeueing left stays in raw and in its queue,
  unmentioned, when that recall is finished. A file that's merely in doubt would stop it.
- The bad bytes are accepted as a correction if the withdrawn copy was compressed, or the bad file
  was already gone. An empty file is accepted too.
- With `--allow-untraced`, a damaged result that has been gzipped stays. It's listed as untraced.
- A daily file whose period is `0500+0200-0500+0100` is read as one hour, and passes for healthy if
  the incident is later that day. Only a period from midnight to midnight is doubted.
- A note that lists no inputs is believed, and a counter file with no period or node in its name is
  healthy.

**A result, or the warning to its recipients, can be lost.**
- A result that's given up loses its marker, while some of its inputs may be rebuilt and passed on.
  A stage could then make it from those alone. Adding `--allow-gaps` afterward does nothing.
- `--allow-gaps` leaves out an input that survives compressed, or in another stage's queue.
- `--corrected --allow-gaps` uses up a correction without redoing a result that's there and lacks an
  input. This is NOTES.md's first question.
- Running the first recall's command again withdraws its corrections.
- A result whose note says `recipients` and not `sent_to` isn't listed as sent.
- Once `.recall` is deleted, a recall doesn't name the results that are waiting to be rebuilt.

## 2027-01-08, of 39b0e31
A second look at the same code, where the first didn't go. Four more bugs were seen in the built
program. The three above are still open.

### What was tried
- 4,000 random histories that tracked which version of each result its recipients hold. They had
  stages out of order, results made from their own stage's, subfolders, and recalls made by the
  program of deb602f. They found bug 1, and nothing else.
- A disk error, a full disk, a denied access or a kill at each file call of three small runs, and
  then the same command again: 9,660 cases. Also kills on a disk that has no `renameat2`. Each ended
  with the same files as an undisturbed run.
- Changing pipeline.json between recalls, tidying a part of `.recall`, and running the stages before
  an interrupted recall is finished.
- Times in the years 0 and 9999 or with fractions, odd command lines, file modes and a full standard
  output. 40,000 folders with 64 open files took 11 s, and a correction after 600 recalls took 2 s.

### Bugs, worst first
The names are as above. The first three begin the same way: `h = [a, b]` and `d = [h]`. Run
`apply P raw/a`, rebuild `h = [b]` and `d = [h]`, send that `d` to billing, and put a correction in
resent/a.

**1. After a correction, a recall doesn't name a recipient who holds the bad data.**
- Input: run `apply P --corrected resent`. Rebuild `h = [a, b]` and `d = [h]`, but don't send the
  new `d` yet, so that its note has no `sent_to`. Then `b` turns out bad, so run `apply P raw/b`.
- Right: `out/daily/d: sent to billing` (SPEC.md, and NOTES.md's rule 5). Billing's copy holds `b`.
  The correction's report only called for a new version, and no report has called that copy damaged.
  The note that shows it was sent is in `.recall/2/withdrawn`.
- Seen: "Already sent elsewhere (0)" and "Done". The same recall does name billing if it's run
  before the rebuild. If raw/a is gone by then, `d` is given up too, so billing gets neither a
  warning nor a new version.

**2. If a withdrawn note is missing, a correction is used up without redoing anything.**
- Input: free some space by deleting `.recall/1/withdrawn`, and keep the rest of `.recall`. Deleting
  or gzipping just `h`'s note in there does the same. Run `apply P --corrected resent`.
- Right: a refusal. NOTES.md says that corrections are refused if an earlier recall's "withdrawn
  note can't be read", and recall 1's report lists that note. It is refused if the note is empty, if
  the report is missing, or if all of `.recall` is.
- Seen: "Done" and exit 0. `a` is put in place, and nothing is requeued. `h`, `d` and billing are in
  no section, and the totals stay short. Sending it again is refused, as "that's already there".

**3. A correction panics if an earlier recall was once cut short, and a stage has since been
dropped.**
- Input: kill the first `apply P raw/a` at move 2, and finish it with the same command. After the
  rebuild, take the daily stage out of pipeline.json, or rename its results folder. Run `plan` or
  `apply` with `--corrected resent`.
- Right: `h` is redone, as it is when that first recall wasn't killed.
- Seen: `Panic at src/plan.stet:510 "only a result has a marker"`, and exit 101.

**4. An interrupted recall can't be finished, if a stage was dropped before it began.**
- Input: `h = [a, b]`, `r = [h]`, `g = [c, e]` and `d = [r, g]`, with `b` gone. Run `apply P raw/a`,
  which gives up `h`, `r` and `d`. Take the regional stage out of pipeline.json. Run
  `apply P raw/c`, killed at move 2, and then the same command again.
- Right: it finishes (rule 7), as it does when it isn't killed. Nothing changed between the runs.
- Seen: exit 1, with `pipeline.json has changed since a recall of out/daily/d was cut short`. The
  bad data stays, and other recalls are refused until this one is finished. Putting the dropped
  stage back lets it finish.

### For the owner to decide
Each of these was tried, and ended with "Done".
- **A healthy result that's made again can lose its recipients.** Its note isn't saved, so they're
  gone once the stage writes a new one. If one of its inputs turns out bad later, nobody is listed.
  The tests' stages copy the old `sent_to` over, but README.md doesn't ask that of a stage.
- **`flock -s` doesn't hold a stage back once a recall is killed.** If the stage makes `h` from the
  inputs that were requeued so far, finishing the recall delivers the rest, but leaves `h` short,
  with its marker and unnamed. A healthy result that was to be made again can end up short too.
- If a results folder is renamed between a recall and its correction, with pipeline.json and the
  present notes changed to match, the correction is used up and redoes nothing.
- A marker that's an empty folder isn't cleared or mentioned, though its result is withdrawn.
- If a bad file was moved to a subfolder of raw, naming its old path leaves it there, unmentioned.
- The first review's bug 2 partly applies without `--corrected`. Finishing a plain recall also
  throws away the last copy of an input that was deleted meanwhile, but names what it gives up.
