# Notes

## Open questions about the spec
- **Which conventions?** The spec names rounding by unit, by line and by tax rate as examples. README.md lists the ones that are tried. Cash rounding (to 0.05), tax on tax and currencies without cents aren't among them, so such invoices come out as unexplained.
- **What breaks a convention when several tie?** Tied conventions may match different invoices. An invoice passes only if all of them match it, and is otherwise flagged.
- **Is an invoice harmless if some other convention explains it?** It's still flagged, with its differences, since a change of convention can be worth much more than a cent.

## Rules that must always hold
1. A convention matches an invoice only if it reproduces every printed amount to the cent.
2. A supplier's likely conventions are those that match the most of its invoices. If several tie, all are listed.
3. An invoice that no convention explains is always flagged.
4. An invoice that breaks its supplier's likely convention is flagged, and one that follows it isn't.
5. The step that's named for a flagged invoice is the first one that differs.
6. The arithmetic is exact. Nothing is rounded except where the convention says so.
7. Nothing that I typed is skipped or guessed at. A file that can't be read in full is refused, with the reason.
