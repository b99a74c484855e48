# Notes

## Open questions
None.

## Rules that must always hold
1. I can attest only the report that I last validated, and only if nothing has been filed for my committee since.
2. No report is filed with an error, or with a warning that I haven't explained.
3. A donor whose gifts across the election pass the threshold is flagged, however small each gift was.
4. My amendment replaces the original in every total, so nothing is counted twice.
5. When I amend, I'm told of every later report that no longer agrees, and of no other.
6. Once I have a receipt, that report can be read just as I filed it, even after an amendment or a crash, and its period's name and dates never change.
7. No other committee can read my reports, or file in my name.
8. On a server with the memory that README.md asks for, another committee's connections can't cost me my connection or my draft, or stop me filing.
9. In an amendment, each explanation that's carried over answers the warning that I wrote it for.
10. Once I've attested with restating on, no later report disagrees, and no later report's rows have changed.
11. An amendment and its restatements are filed just as I last validated them, all together or not at all, even through a crash.
12. Each explanation is filed with the warning, and in the period, that I wrote it for.
13. A rename changes no row except in its donor's id, and leaves no row of the draft with the old one.
14. A refused rename leaves my draft and its validation as they were.
15. When I rename a donor, I'm told of every other filed report that still has the old id, and of no other.
16. If `VALIDATE` says `ready`, and nothing is edited or filed before I attest, the quota doesn't refuse me.
17. The server never runs with filings that no token reaches.

## Other rules
- The rulebook is a JSON file that the operator names.
- A finding is an error only if the report can't be true. What may have happened but shouldn't have, such as a gift over the limit, is a warning.
- An explanation is an edit, since it's filed with the report.
- The threshold counts gifts alone, so a refund doesn't undo crossing it. The limit counts gifts less refunds. A total that equals either one isn't over it.
- A donor is whoever has the same id within a committee, ignoring case. The server can't tell if one person has two, until I join them with `RENAME` in each report that has the wrong one.
- The first report opens with whatever the treasurer declares.
- Only the committee that filed a report may read it, since it lists donors who are under the threshold.
- A draft belongs to its connection, and is lost when that ends. `DRAFT` prints the lines that would enter it again on a new one, apart from its explanations. They count as newly sent, so a filed row with no letter or digit in a text has to be corrected first.
- A connection ends after 30 minutes of silence, 5 in the middle of a request or with a reply stuck unread, or 1 without a login.
- A committee counts as reached if its name has any token, since the server can't tell whether a treasurer knows it. That includes one that's too long for a `LOGIN` line.
- A committee can have 8 sessions open at once, and another login gets `BYE`.
- How far a connection is read ahead is settled when its reply gets stuck. So one that was given 4 MB gets no more until it reads, even if the committee's other connections let go.
- A committee with only small reports can still get `ERR busy`, if a long history makes a list large, such as `TOTALS` for some 80,000 donors, or an amendment that upsets 60,000 later findings.
- A restatement counts toward its session's 12 MB as a whole report, with its rows, from one validation until the next.
- There's no limit on what one session may hold for restatements. Over 12 MB it needs its committee's turn, and then it grows with the history, even if the quota would refuse the filing. So rule 8 rests on the operator providing for that, as README.md asks.
- Periods are filed in order, so a period with no activity needs an empty report.
- There are no due dates, and a period can be filed from its first day in UTC, even before it has ended. Only `REPORT` looks at the date, so what's on file can be amended and restated whatever its dates.
- A report that disagrees still counts in every total, and doesn't stop later periods from being filed.
- An amendment that takes a later period's cash outside a balance's range is filed if restating is off, and the later report disagrees. That report can't be brought back into step until its cash is in range again.
- A restatement that would open out of range gets `ERR closing_out_of_range`, even if it would close in range, since that's where the period before really closes.
- `RESTATE` is an edit even if it changes nothing. What I wrote for a restatement's warning outlasts `RESTATE off`, until the next validation.
- Donors are judged at the end of a period, so a gift over the limit that's refunded in the same period gets no warning, and a refund may be dated before its gift.
- A donor gets a flag or a warning only in a report in which they give, and `excess_refund` only in one in which they're refunded.
- An explanation stays with its warning, even into an amendment, until a validation no longer finds that warning with that amount. A warning of the draft's own is still the same warning once I've renamed its donor, so it keeps its explanation and its number.
- If `RENAME` joins two ids, and I've explained the same warning for both, the new id's explanation is kept if it has a gift in the draft, and otherwise the old id's. If I've explained it for just one, that's kept, even if that id's gifts have gone. Both warnings' numbers then stand for the one warning, so `EXPLAIN` with either replaces it.
- What I wrote for a restatement's warning doesn't follow a rename. That period's rows keep the old id, so a warning there about the new id is another warning.
- `RENAME` gets `ERR busy` only if none of its other refusals applies, and a longer id would take a second session over 12 MB. Its `REMAINS` lines don't count toward that.
- Commands and schedule names ignore case, and period names don't.
- Another election needs another data folder.
- A line has at most 2,048 bytes, a schedule 20,000 rows, a donor's id 64 characters, a name, address, occupation or purpose 200 bytes, and an explanation 500. An amount is at most 1,000,000,000.00, an opening or closing balance is within ten million times that, and a rulebook has at most 120 periods.
- A committee can't amend again once its amendments hold as many rows and findings as the quota, with each amendment counting as at least 100, and as at least one for every 100 bytes of its text. Originals don't count. Restatements do, and if filing them one at a time would be refused for any, nothing is filed.
