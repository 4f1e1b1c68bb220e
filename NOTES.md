# Notes

## Open questions about the spec
- **How long is a long trail?** The spec gives no number. Here it's more than three equivalents in a row.
- **What is a conflict?** Here it's an original class whose short trails lead to different catalog courses.
- **Does a refusal of one course also stop a pair that includes it?** Here it does, since that's the safer reading.

## What must always hold
1. An original class is spent at most once, however many transcripts it's on.
2. The credits awarded never exceed those originally earned.
3. An equivalent that needs two courses is only used with both.
4. What faculty have refused isn't granted by any chain of equivalents.
5. A long or conflicting trail earns nothing until faculty approve it.
6. No applicant sees or changes another's records.
