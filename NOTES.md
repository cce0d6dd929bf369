# Notes

## Rules that must always hold
README.md's "Known limits" says where the program falls short of these.

1. Every result that descends from a bad file is withdrawn, however many stages away it is, and
   whether or not that file has been compressed since.
2. Unrelated results stay as they are.
3. Nothing bad, and nothing made from something bad, is requeued or counted on as a waiting input.
   No withdrawn bad copy comes back.
4. Every healthy input that a rebuild needs is requeued, at most once for each stage, and no other.
   Each stage that needs a correction gets it exactly once.
5. A damaged result with healthy data is rebuilt whenever all of that data is at hand for the stages
   that need it.
6. Every result that can't be rebuilt, or was already sent elsewhere, is listed by name. While
   `.recall` is kept whole, no recall makes a later one forget a recipient.
7. A preview changes nothing, and applying does just what the preview says.
8. No marker outlasts its withdrawn result, and nothing is requeued until all the bad data is out.
9. A recall that's cut short loses no file or correction, and the same command finishes it. If
   nothing has changed meanwhile, it ends as an undisturbed run does. Otherwise it still destroys no
   input, and names every withdrawn result that won't be rebuilt.
10. Without `--allow-untraced`, `apply` changes nothing while a counter file can't be traced.
11. A correction never costs a result: whatever it withdraws can be rebuilt from what's then queued,
    with all the healthy data that it had.
12. A recall only leaves out a healthy input with `--allow-gaps`, and then its report names it. A
    redone result gets all of its corrected data, or a report names what it lacks.

## Other rules
### Choosing the bad files
- A FILE that isn't a known counter file, or a node and time that match none, is refused.
- `--to` is the first moment that isn't affected. Times need a zone, and `--node` only makes a file
  bad if it has that exact name.
- A file that names no sender, and whose path mentions the node, can't be traced whatever its
  period.
- When the clocks go back, a period such as `0000+0200-0000+0100` may be an hour or a whole day. The
  node's file is bad if the incident touches that hour, and can't be traced if it only touches the
  rest of the day.
- Repeating the latest recall succeeds and does nothing, unless matching files have arrived since.
  Those are recalled whatever they hold. Files that can't be traced stop a repeat too.
- A FILE that no note or queue mentions isn't in doubt when the latest recall is finished or
  repeated.

### Reading the pipeline
- Whatever the options, a recall is refused for a note that can't be read or that lists something
  other than a counter file or a result, a cycle of notes, a link or a special file, and a folder
  that's missing, overlaps another or is on another disk.
- Files and folders whose names begin with a dot are ignored, and a note may not list one.
- A damaged result that was already deleted is still rebuilt, and still listed if it was sent.
- A result that an earlier recall withdrew, and that the pipeline hasn't rebuilt yet, counts as a
  deleted one whose note gives its healthy inputs. So a later recall lists it again if one of those
  turns out bad. If it turns up in a folder, a queue or a note with no note of its own, it can't be
  traced. A note doesn't count for that if a result that couldn't be redone was left listing it.

### Corrections
- `resent`, `./resent` and `resent/` are the same FOLDER. One that begins with a slash is refused.
- Corrections are refused if the present and withdrawn notes together make a cycle, or if an earlier
  recall's journal, report or notes can't be read. A recall of bad files isn't stopped by those,
  apart from the latest journal.
- A note that an interrupted recall withdrew only counts as missing if the run that took over found
  it in `.recall`, and that run's folder is still there.
- A correction only goes back to a queue that held it under that very name, and not a compressed
  one.
- A bad file with no correction is an ordinary input if a result's present note lists it.
- A result that's there or in a queue with no note isn't redone, even with `--allow-untraced`, since
  there's no telling what it holds.
- A redone result that has been deleted with its note gets the healthy inputs of its last withdrawn
  note, apart from those that were left out. Such a result is taken to have held the corrections
  that its withdrawn notes list, unless a recall has found it made from bad data alone since.

### Inputs that are left out
- Only an input that a report marks "(left out)" counts as left out. The gone inputs of a result
  with nothing left don't, so a correction that reaches that result asks for them again, and needs
  `--allow-gaps` to do without them.
- What was left out of a result is no longer its input, even if it's restored or turns out bad. It's
  only added again when the result is redone, and if it holds corrected data by then.

### Runs that are cut short
- A recall that's cut short before it requeues is planned again under the next number, so its
  withdrawn files may be in two folders of `.recall`.
- If such a recall was leaving inputs out, it's refused without `--allow-gaps`.
- If it has corrections, it takes in any that have been added to FOLDER since. It's refused while
  one of its own is in neither FOLDER nor the counters folder, and it has no prepared copy of it.
- Corrections that were begun are finished from their journal, even while an earlier recall's
  withdrawn note is missing. Only new ones are refused for that.
- A result that an interrupted correction withdrew is rebuilt even if the corrections no longer
  reach it. If it can't be, a note that it still has stays in its folder.
- A prepared copy is at hand for any stage that needs it.
- Once a recall only has its requeueing left, `--allow-gaps` makes no difference, new corrections
  wait for the next run, and a result with no note or a stray queue entry no longer stops it. A
  counter file that can't be traced still does, and so does a note or a folder that's refused.
- If stages run before an interrupted recall is finished, finishing it still delivers nothing twice,
  except after a power cut that left a moved file under both of its names.
- If a folder is in the place of an input in its queue, the recall stops unfinished until that's
  removed.
