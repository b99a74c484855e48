# Notes

## Open questions
SPEC.md leaves these open. Each has the answer that the program gives today.

- **What's in the rulebook?** None was supplied, so it's a JSON file that the operator names. It has one election's periods, a disclosure threshold and a contribution limit.
- **Which findings are errors?** Those that mean the report can't be true. What may have happened but shouldn't have, such as a gift over the limit, is a warning, so that an honest report can always be filed.
- **Is an explanation an edit?** Yes. It's filed with the report, so it needs another validation too.
- **Does a refund undo crossing the threshold?** No. The threshold counts gifts alone, so a refund can't hide a donor. The limit counts gifts less refunds. A total that equals either one isn't over it.
- **Who is the same donor?** Whoever has the same id within a committee, ignoring case. The treasurer chooses the ids, and the server can't tell if one person has two.
- **What does the first report open with?** Whatever the treasurer declares, since there's no earlier filing to check it against.
- **Who may read a report?** Only the committee that filed it, since it lists donors who are under the threshold.

## Rules that must always hold
1. I can attest only the report that I last validated, and only if nothing has been filed for my committee since.
2. No report is filed with an error, or with a warning that I haven't explained.
3. A donor whose gifts across the election pass the threshold is flagged, however small each gift was.
4. My amendment replaces the original in every total, so nothing is counted twice.
5. When I amend, I'm told of every later report that no longer agrees, and of no other.
6. Once I have a receipt, that report can be read just as I filed it, even after an amendment or a crash.
7. No other committee can read my reports, or file in my name.
