# Notes

## Open questions about the spec
- **Does a hand edit alone put its step on the redo list?** We say no, since redoing the step would
  only destroy the edit. The file stays flagged, and steps that read the unedited version are stale.
- **How does a setting come to be out of date,** when scripts are run by hand? We have the analyst
  say so, with `stale set`. Settings that live in a file are tracked by making that file an input.
- **Does "every step appears once" include the current ones?** We list only the steps that need
  redoing, or may.

## Rules that must always hold
1. An output is never called current if it, an input or a setting differs from the record, or if it
   was made from an output that's stale or possibly stale.
2. Touching a file without changing its contents makes nothing stale.
3. Every step that needs redoing is on the redo list once, after the steps it depends on.
4. An output that I edited by hand is always flagged before its step is recommended.
5. When a redone step gives identical results, the doubts that it cast downstream are cleared.
6. My files are never changed, and my records are never lost or half written.
