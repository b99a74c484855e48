# Reviews

## 2027-01-07, after RENAME
**No bug found.** Everything was tried on the built server.

### What I tried
- 250,000 random steps against a separate model, written from README.md and NOTES.md, with two sessions of one committee and kills. They made 8,200 renames, 6,800 filings and 1,800 restatements, and the replies all matched.
- Odd amounts, dates, ids, CSV and Unicode, rows that look like commands, sending `DRAFT`'s rows back, and a connection cut off inside `ATTEST`.
- Odd rulebooks and tokens, changing the rulebook after filing, another committee's `SHOW`, a ninth session, and 12,000 connections that never log in.
- A data folder that was cut short, replaced or removed while in use, reached through a link, or opened twice.
- 120 periods with 20,000 rows in every schedule, 2.4 million donors and the longest texts. `TOTALS`, `AUDIT` and validating an amendment took about 6 s each, and 31 s with 119 restatements.

### For the owner to decide
None of these is a bug by README.md and NOTES.md, but each could hurt a user. They use the demo's rulebook, apart from 3.

1. **Correcting an id in two reports, with restating on, loses an explanation and for a while a flag.** File Q1 with `2026-01-15,gil,150`, and Q2 with `2026-04-15,gil,100` and `undisclosed gil` explained. After `AMEND Q1`, `RESTATE on` and `RENAME gil gill`, `VALIDATE` has `WAS` lines for Q2's flag and warning, and says `ready`. Once that's filed, `TOTALS` has two unflagged donors, and `AUDIT` says `disagreeing=0`, so nothing reminds me that Q2 still has `gil`. After `AMEND Q2` and `RENAME gil gill`, the warning is back with no explanation. Should `RENAME` say which other reports have the old id?
2. **A join drops an explanation without saying so, even for one whose rows have gone.** `di` and `ed` each give 300, and their warnings are explained as `about di` and `about ed`. Send the schedule again without `ed`, then `RENAME di ed`. `VALIDATE` says `ready`, with `about ed` against what was di's gift. This is the first open question in NOTES.md.
3. **A restating validation can cost the treasurer their draft, for a filing that the quota would refuse anyway.** With 120 months of 60,000 rows on file, in 2 GB, I amended the first month's opening balance with `RESTATE on`. With `STET_MEMORY=5G`, `VALIDATE` ran for 24 s and the connection was reset, with no `BYE`. Another committee's draft survived. With 7G it said `ready`, and it did with no limit, where `ATTEST` then got `ERR over_quota`. Should `VALIDATE` mention the quota, or stop at it?
4. **After a crash, a log that has lost its end still opens, without filings that had receipts.** File three reports, kill the server, and cut the last 200 bytes of data from `state.1`. It starts, and `RECEIPTS` has one filing. The only sign is a line in the server's log about `state.torn`. After a clean stop, the same cut makes it exit with 4. A missing data folder likewise gets only a warning in the log, and an empty store. The log advises setting `DATA_THERE=1` and making backups, and README.md mentions neither.
5. **A signer or an explanation can still look blank.** U+3164, the Hangul filler, is invisible, but Unicode calls it a letter. `EXPLAIN` and `ATTEST` both took it as their whole text, and the report was filed.
