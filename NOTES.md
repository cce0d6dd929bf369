# Notes

## Open questions about the spec
- **What does the pipeline look like?** The spec gives no folders or formats. README.md defines
  them: notes in JSON beside the results, one completion marker for each result, and queues that
  hold copies of inputs.
- **Is a result rebuilt without its bad inputs?** Here it is, since the spec requeues only healthy
  ones. But one that would also lack a *healthy* input counts as impossible to rebuild, and so does
  everything that was made from it.
- **Should a result that can't be rebuilt keep its marker?** Here it doesn't, since a marker says
  that the result is there. So a stage that builds from whatever it has, without waiting for all of
  its inputs, could later make a partial one.

## Rules that must always hold
1. Every result that descends from a bad file is withdrawn, however many stages away it is.
2. Unrelated results stay as they are.
3. Nothing bad, and nothing made from something bad, is requeued.
4. Every healthy input that a rebuild needs is requeued, at most once for each stage, and no other.
5. Every result that can't be rebuilt, or was already sent elsewhere, is listed by name.
6. A preview changes nothing, and applying does just what the preview says.
7. A recall that's cut short loses no file and can be finished. No marker outlasts its withdrawn
   result, and nothing is requeued until all the bad data is out.
