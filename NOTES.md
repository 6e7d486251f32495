# Notes

## Open questions
- **Is a shift a name or a span of hours?** The spec doesn't say. Here it's a name, and a permit
  lists the shifts that it includes. So a permit for `06:00-18:00` doesn't cover `08:00-12:00`.
- **Does punctuation break a phrase?** Here it doesn't, since a missed hazard is worse than a false
  alarm. "hot work" is found in "hot-work", and also in "It's hot. Work indoors."
- **Do permits expire?** The spec speaks only of the day's files, so every permit in the file counts.
  A column for a date or a status is ignored like any other extra column.

## Rules that must always hold
1. A task passes exactly when, for every permit type that its phrases require, some permit of that
   type names its crew and includes its shift.
2. One permit never counts as two different types.
3. A failing task's report names every missing permit type, and none that's covered.
4. Every hazard phrase that's in a description as whole words is found, whatever its case, even
   where it overlaps another. Part of a word is never a match.
5. Every task is in the report, and the command succeeds only if all of them pass.
6. A row that can't be understood is never skipped. It stops the check, which says where it is.
