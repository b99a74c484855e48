# Notes

## Open questions
None.

## Rules that must always hold
1. I can attest only the report that I last validated, and only if nothing has been filed for my committee since.
2. No report is filed with an error, or with a warning that I haven't explained.
3. A donor whose gifts across the election pass the threshold is flagged, however small each gift was.
4. My amendment replaces the original in every total, so nothing is counted twice.
5. When I amend, I'm told of every later report that no longer agrees, and of no other.
6. Once I have a receipt, that report can be read just as I filed it, even after an amendment or a crash, and its period's name and dates never change.
7. No other committee can read my reports, or file in my name.
8. On a server with the memory that README.md asks for, another committee's connections can't cost me my connection or my draft, or stop me filing.
9. Each explanation is filed with the warning, and in the period, that I wrote it for, even when it's carried into an amendment.
10. Once I've attested with restating on, no later report disagrees, and no later report's rows have changed.
11. An amendment and its restatements are filed just as I last validated them, all together or not at all, even through a crash.
12. A rename changes no row except in its donor's id, and leaves no row of the draft with the old one.
13. A refused rename leaves my draft and its validation as they were.
14. When I rename a donor, I'm told of every other filed report that still has the old id, and of no other.
15. If `VALIDATE` says `ready`, and nothing is edited or filed before I attest, the quota doesn't refuse me.
16. The server never runs with filings that no token reaches.

## Other rules
These are the rules that neither SPEC.md nor README.md gives.

### Findings
- A finding is an error only if the report can't be true. What may have happened but shouldn't have, such as a gift over the limit, is a warning.
- The threshold counts gifts alone, so a refund doesn't undo crossing it. A total that equals the threshold or the limit isn't over it.
- Donors are judged at the end of a period, so a gift over the limit that's refunded in the same period gets no warning, and a refund may be dated before its gift.
- A donor gets a flag or a warning only in a report in which they give, and `excess_refund` only in one in which they're refunded.

### Drafts and explanations
- An edit undoes the validation even if it changes nothing.
- An explanation stays with its warning until a validation no longer finds that warning with that amount. So what I wrote for a restatement outlasts `RESTATE off`, until the next validation.
- A warning of the draft's own keeps its number through a rename. If the rename joins two warnings, both numbers stand for the one until the next validation, and `EXPLAIN` with either replaces its explanation. If I had explained just one of them, that's kept, even if that id's gifts have gone. In a restatement, a warning about the new id is another warning.
- The lines that `DRAFT` prints count as newly sent, so a filed row with no letter or digit in a text has to be corrected before they can be entered again.

### Periods and later reports
- There are no due dates. A period can be filed from its first day, even before it has ended, and what's on file can be amended and restated whatever its dates.
- A report that disagrees still counts in every total, and doesn't stop later periods from being filed.
- With restating off, an amendment is filed even if it takes a later period's cash outside a balance's range. That report then disagrees, and can't be brought back into step until its cash is in range again. With restating on, it gets `ERR closing_out_of_range`, even if the restatement would only open out of range.
- `ERR over_quota` is the last of `ATTEST`'s refusals of a draft, and leaves the draft open.

### Sessions
- Toward the 12 MB behind `ERR busy`, a restatement counts as a whole report, with its rows, from one validation until the next. A list counts too, such as `TOTALS` for some 80,000 donors or 60,000 upset findings, but `RENAME`'s `REMAINS` lines don't. The one session that's over 12 MB has no limit, even if the quota would refuse its filing, so rule 8 rests on the memory that README.md asks for.
- How far a connection is read ahead is settled when its reply gets stuck. So one that was given 4 MB gets no more until it reads, even if the committee's other connections let go.
- A committee counts as reached (rule 16) if its name has any token, even one that's too long for a `LOGIN` line, since the server can't tell whether a treasurer knows it.
