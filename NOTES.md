# Notes

## Open questions
SPEC.md leaves these open. Each has the answer that the program gives today.

- **What's in the rulebook?** None was supplied, so it's a JSON file that the operator names. It has one election's periods, a disclosure threshold and a contribution limit.
- **Which findings are errors?** Those that mean the report can't be true. What may have happened but shouldn't have, such as a gift over the limit, is a warning, so that an honest report can always be filed.
- **Is an explanation an edit?** Yes. It's filed with the report, so it needs another validation too.
- **Does a refund undo crossing the threshold?** No. The threshold counts gifts alone, so a refund can't hide a donor. The limit counts gifts less refunds. A total that equals either one isn't over it.
- **Who is the same donor?** Whoever has the same id within a committee, ignoring case. The treasurer chooses the ids, and the server can't tell if one person has two.
- **What does the first report open with?** Whatever the treasurer declares, since there's no earlier filing to check it against.
- **Who may read a report?** Only the committee that filed it, since it lists donors who are under the threshold.

## Rules that must always hold
1. I can attest only the report that I last validated, and only if nothing has been filed for my committee since.
2. No report is filed with an error, or with a warning that I haven't explained.
3. A donor whose gifts across the election pass the threshold is flagged, however small each gift was.
4. My amendment replaces the original in every total, so nothing is counted twice.
5. When I amend, I'm told of every later report that no longer agrees, and of no other.
6. Once I have a receipt, that report can be read just as I filed it, even after an amendment or a crash, and its period's name and dates never change.
7. No other committee can read my reports, or file in my name.
8. On a server with the memory that README.md asks for, another committee's connections can't cost me my connection or my draft, or stop me filing.
9. In an amendment, each explanation that's carried over answers the warning that I wrote it for.

## Other rules
- A draft belongs to its connection, and is lost when that ends. `DRAFT` prints the lines that would enter it again on a new one, apart from its explanations. They count as newly sent, so a filed row with no letter or digit in a text has to be corrected first.
- A connection ends after 30 minutes of silence, 5 in the middle of a request or with a reply stuck unread, or 1 without a login.
- A committee can have 8 sessions open at once, and another login gets `BYE`.
- How far a connection is read ahead is settled when its reply gets stuck. So one that was given 4 MB gets no more until it reads, even if the committee's other connections let go.
- Periods are filed in order, so a period with no activity needs an empty report.
- There are no due dates, and a period can be filed before it has ended.
- A report that disagrees still counts in every total, and doesn't stop later periods from being filed.
- Donors are judged at the end of a period, so a gift over the limit that's refunded in the same period gets no warning, and a refund may be dated before its gift.
- A donor gets a flag or a warning only in a report in which they give, and `excess_refund` only in one in which they're refunded.
- An explanation stays with its warning, even into an amendment, until a validation no longer finds that warning with that amount.
- Commands and schedule names ignore case, and period names don't.
- Another election needs another data folder.
- A line has at most 2,048 bytes, a schedule 20,000 rows, a donor's id 64 characters, a name, address, occupation or purpose 200 bytes, and an explanation 500. An amount is at most 1,000,000,000.00, an opening or closing balance is within ten million times that, and a rulebook has at most 120 periods.
- A committee can't amend again once its amendments hold 2,000,000 rows and findings, with each amendment counting as at least 100, and as at least one for every 100 bytes of its text. Originals don't count.
