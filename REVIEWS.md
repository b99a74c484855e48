# Reviews
The owner has decided all eleven points below. The program was changed for 1, 2, 6, 7 and 11, and `VALIDATE` now mentions the quota, as 3 asks. The rest stand as the program has them. README.md and NOTES.md say what holds today.

## 2027-01-07, after RENAME
**No bug found.** Everything was tried on the built server.

### What I tried
- 250,000 random steps against a separate model, written from README.md and NOTES.md, with two sessions of one committee and kills. They made 8,200 renames, 6,800 filings and 1,800 restatements, and the replies all matched.
- Odd amounts, dates, ids, CSV and Unicode, rows that look like commands, sending `DRAFT`'s rows back, and a connection cut off inside `ATTEST`.
- Odd rulebooks and tokens, changing the rulebook after filing, another committee's `SHOW`, a ninth session, and 12,000 connections that never log in.
- A data folder that was cut short, replaced or removed while in use, reached through a link, or opened twice.
- 120 periods with 20,000 rows in every schedule, 2.4 million donors and the longest texts. `TOTALS`, `AUDIT` and validating an amendment took about 6 s each, and 31 s with 119 restatements.

### For the owner to decide
None of these is a bug by README.md and NOTES.md, but each could hurt a user. They use the demo's rulebook, apart from 3.

1. **Correcting an id in two reports, with restating on, loses an explanation and for a while a flag.** File Q1 with `2026-01-15,gil,150`, and Q2 with `2026-04-15,gil,100` and `undisclosed gil` explained. After `AMEND Q1`, `RESTATE on` and `RENAME gil gill`, `VALIDATE` has `WAS` lines for Q2's flag and warning, and says `ready`. Once that's filed, `TOTALS` has two unflagged donors, and `AUDIT` says `disagreeing=0`, so nothing reminds me that Q2 still has `gil`. After `AMEND Q2` and `RENAME gil gill`, the warning is back with no explanation. Should `RENAME` say which other reports have the old id?
2. **A join drops an explanation without saying so, even for one whose rows have gone.** `di` and `ed` each give 300, and their warnings are explained as `about di` and `about ed`. Send the schedule again without `ed`, then `RENAME di ed`. `VALIDATE` says `ready`, with `about ed` against what was di's gift. This is the first open question in NOTES.md.
3. **A restating validation can cost the treasurer their draft, for a filing that the quota would refuse anyway.** With 120 months of 60,000 rows on file, in 2 GB, I amended the first month's opening balance with `RESTATE on`. With `STET_MEMORY=5G`, `VALIDATE` ran for 24 s and the connection was reset, with no `BYE`. Another committee's draft survived. With 7G it said `ready`, and it did with no limit, where `ATTEST` then got `ERR over_quota`. Should `VALIDATE` mention the quota, or stop at it?
4. **After a crash, a log that has lost its end still opens, without filings that had receipts.** File three reports, kill the server, and cut the last 200 bytes of data from `state.1`. It starts, and `RECEIPTS` has one filing. The only sign is a line in the server's log about `state.torn`. After a clean stop, the same cut makes it exit with 4. A missing data folder likewise gets only a warning in the log, and an empty store. The log advises setting `DATA_THERE=1` and making backups, and README.md mentions neither.
5. **A signer or an explanation can still look blank.** U+3164, the Hangul filler, is invisible, but Unicode calls it a letter. `EXPLAIN` and `ATTEST` both took it as their whole text, and the report was filed.

## 2027-01-07, a second look
**No bug found.** I looked where the review above didn't, again on the built server.

### What I tried
- 24 sessions of four committees racing for five minutes, through 33 kills, 23 SIGTERMs and rewrites of the log. All 16,586 receipts were kept. Each filing had just the findings due at its time, by a separate model, and each explanation was for its own period, kind of warning and amount.
- 60 runs of an amendment with two restatements under a file size limit, which stood in for a full disk. Then came a retry, a kill or a stop, and some restarts with no writes allowed. All three reports were filed or none, and `ERR not_saved` was always true. I didn't try a disk that's really full, or backups.
- A data folder from the first release, opened by a later one and by today's, then amended and opened by the first again.
- Each timeout on the real clock, a login sent a byte at a time, a client that closes its sending side, and lines of 2,047 to 2,049 bytes with either ending.
- 60,000 random disclosure rows. The 14,172 that were accepted matched another CSV reader, and came back unchanged when sent again from `DRAFT`.
- 20,000 renames sent together on a draft of 80,000 rows, which took 30 s and held nobody else up.
- Rule 8: filling the read-ahead on each of eight sessions in turn, and eight at once asking for an `AUDIT` of 11.9 million lines, or validating against that history. With 7.4 GB, other committees kept their drafts and filed, though a large validation of theirs took about 8 s in place of 0.3.

### For the owner to decide
These are gaps that README.md or NOTES.md names, so none is a bug, but each could hurt a user. The numbers run on from the list above. They use the demo's rulebook, apart from 8.

6. **The quota can leave a report wrong for good, with no warning as it nears.** File Q1 and Q2 with 20,000 gifts each, and amend Q1's opening balance 100 times, with restating off. `AUDIT` lists Q2, and its correction validates as `ready`, but `ATTEST` gets `ERR over_quota`. With four such quarters and restating on, 25 corrections use it all. After that even an amendment with no rows is refused. No reply says how much is left, and the operator has no setting to raise it.
7. **One committee can fix the whole calendar for everyone.** Move the rulebook to 2030, and have one committee file four empty reports today. Correcting Q4's end date then makes the server exit with 2, even with that committee taken out of `TOKENS`. The only way out is another data folder, without anyone's filings. Should a period be filed before it has begun?
8. **A server that's given too little memory accepts more than it can show after a restart.** With `STET_MEMORY=1G` and 120 periods, it filed 49 reports of 80,000 short rows before it reset the connection, and `SHOW` still worked. After a restart with the same limit, `SHOW` of the first report reset the connection, with no `BYE`. With 3G it worked, so nothing was lost. README.md does ask for more memory than this.
9. **One silent connection can hold up a large committee for half an hour.** File 20,000 long rows in each schedule, send `AMEND`, and leave that connection silent, as a hung client would. On a new one, `AMEND` and `SHOW` of that report get `ERR busy the server is busy`, and `AMEND` did for the full 30 minutes. The message doesn't say that the cause is my own other session, and I can't end that from the new one.
10. **A gift far over the limit needs no explanation if it's handed back within the period.** Q1 has the gift `2026-01-02,al,1000000`, the refund `2026-03-31,al,999000` and al's disclosure. `VALIDATE` gives one flag, no warning, and `ready`, though the committee had the money for the whole quarter. It's the same with the refund dated before the gift.
11. **A slip in a committee's name in `TOKENS` hides its filings, and lets it file again.** File Q1 as `ames`, and restart with the same token under `Ames`. `RECEIPTS` says `filings=0`, and a second original Q1 gets a receipt. The log doesn't mention the filings that no token now reaches.
