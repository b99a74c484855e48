# Campaign Report Filing Desk
This is a TCP server where campaign treasurers file their finance reports with a regulator. It checks each report against a rulebook and the committee's earlier filings, and gives a receipt. When a report is amended, it shows which later reports no longer agree, and can restate them under the same signature.

After a first example, this page has a part [for treasurers](#for-treasurers), a part [for operators](#for-operators), and [what's proved and what's tested](#whats-proved-and-whats-tested).

## A first report
Build the server and start it, with one committee and the demo's rulebook:

```bash
stet build
TOKENS=ames:demo-token-not-a-secret tmp/main --listen 127.0.0.1:7400 --rulebook demo/rulebook.json
```

Paste this into another bash shell. Its first line connects to the server, and the lines up to `EOF` are what the treasurer types. They report two gifts and one payment for the first quarter.

```bash
(cat >&3; cat <&3) 3<>/dev/tcp/127.0.0.1/7400 <<'EOF'
LOGIN demo-token-not-a-secret
REPORT Q1 500.00
SCHEDULE contributions
2026-01-15,ann-lee,75.00
2026-02-15,ann-lee,75.00
END
SCHEDULE spending
2026-03-01,Dover Print,120.00,yard signs
END
VALIDATE
ATTEST 530.00 Pat Quill
QUIT
EOF
```

The server answers each request in turn. The receipt will have its own id and time.

```
OK ames
OK opening=500.00 raised=0.00 refunded=0.00 spent=0.00 closing=500.00
OK opening=500.00 raised=150.00 refunded=0.00 spent=0.00 closing=650.00
OK opening=500.00 raised=150.00 refunded=0.00 spent=120.00 closing=530.00
OK ready errors=0 unexplained=0 closing=530.00
RECEIPT Q1 version=1 id=… at=… by=Pat Quill
OK filed disagreeing=0
OK goodbye, ames
```

The report is now on file in `data/`, so a second try gets `ERR already_filed`. For a longer session, start the server with `--data` naming a new folder, and send it demo/session.txt in the same way.

## For treasurers
The operator gives you the server's address and your committee's token. Any program that sends lines over TCP will do, such as `nc`. The examples below carry on from the first report, and `>` marks what you type.

### Requests
Requests are lines of UTF-8. Commands and schedule names ignore case, but period names don't. A reply is any number of lines and then `OK …`, or just `ERR code message`. The server says `BYE reason` when it ends a connection itself.

| Request | What it does |
|-|-|
| `LOGIN token` | Has to come first. |
| `RULES` | Shows the rulebook. |
| `REPORT period opening` | Opens a draft for the next period, with its opening balance. If nothing else refuses it, and the period starts after today's date in UTC, it gets `ERR not_begun`. |
| `AMEND period` | Opens a draft that's a copy of that period's latest version. |
| `SCHEDULE kind`, rows, `END` | Replaces one of the draft's schedules. One bad row refuses them all. |
| `OPENING balance` | Changes the draft's opening balance. |
| `RENAME old new` | Changes a donor's id in the draft's rows, lists the other reports that still have it, and answers `OK renamed rows=n` with how many changed. |
| `RESTATE on`, `RESTATE off` | Says whether the open amendment restates the later reports. It starts off. |
| `VALIDATE` | Lists the findings, and says `ready` or `not_ready`, or `over_quota` in place of either if the quota would refuse the draft with its restatements. If the closing balance is outside a balance's range, it gets `ERR closing_out_of_range`, and the draft stays open and unvalidated. |
| `EXPLAIN n text` | Answers warning n of the last validation. |
| `ATTEST closing name` | Files the draft, if that's its closing balance. Returns the receipt, and the later reports that disagree. |
| `DRAFT`, `DISCARD` | Shows the draft, or drops it. |
| `SHOW period [version]` | Shows a filing, with its findings and explanations. The default is the latest version, and the original is 1. |
| `RECEIPTS` | Lists the committee's filings. |
| `TOTALS` | Shows each donor's giving across the election, and the cash on hand. |
| `AUDIT` | Lists the reports that still disagree. |
| `QUOTA` | Answers `OK used=n quota=m`, with how much of the quota the committee's filed amendments use. |
| `QUIT` | Ends the session. |

Periods are filed in order, so a period with no activity needs an empty report. The first report opens with whatever balance you declare.

After `SCHEDULE`, `OPENING`, `RENAME`, `RESTATE` or `EXPLAIN`, validate again before you attest. If `ATTEST` gets `ERR unconfirmed` or no reply, look in `RECEIPTS`.

A draft belongs to its connection, and is lost when that ends. `DRAFT` prints the lines that would enter it again on a new one, apart from its explanations.

### Schedules
Each row is a line of CSV, with no header. A donor is an id that you choose, such as `ann-lee`, and whoever has the same id within your committee, ignoring case, is the same donor.

| Schedule | Columns |
|-|-|
| `contributions`, `refunds` | date, donor, amount |
| `spending` | date, payee, amount, purpose |
| `disclosures` | donor, name, address, occupation |

A signer, name, address, occupation, payee, purpose or explanation has to contain a letter or a decimal digit, of any script (Unicode's L or Nd). Only newly sent text is checked. What's already filed shows as it was filed, and carries into an amendment.

### Findings
An error has to be corrected, and a warning has to be explained. A flag is just recorded with the report. A donor's totals run from the start of the election to the end of the report's period.

| Finding | Meaning |
|-|-|
| `ERROR wrong_opening` | The opening balance isn't the first report's, plus all the money in and out since. |
| `ERROR outside_period` | A row's date isn't in the period. |
| `ERROR excess_refund` | A donor has been refunded more than they gave. |
| `WARNING overdrawn` | The period ends with less than no cash. |
| `WARNING over_limit` | A donor's gifts, less refunds, are over the limit. |
| `WARNING undisclosed` | A flagged donor isn't in the disclosures of this report or an earlier one. |
| `FLAG crossed_threshold` | A donor's gifts pass the threshold in this period. |
| `FLAG above_threshold` | A donor who passed it earlier has given again. |

In the second quarter, a third small gift takes Ann Lee over the demo's threshold of 200.00:

```
> LOGIN demo-token-not-a-secret
OK ames
> REPORT Q2 530.00
OK opening=530.00 raised=0.00 refunded=0.00 spent=0.00 closing=530.00
> SCHEDULE contributions
> 2026-04-15,ann-lee,75.00
> END
OK opening=530.00 raised=75.00 refunded=0.00 spent=0.00 closing=605.00
> VALIDATE
FLAG crossed_threshold ann-lee given=225.00
WARNING 1 undisclosed ann-lee
OK not_ready errors=0 unexplained=1 closing=605.00
> EXPLAIN 1 We have written twice to ask for her address.
OK explained
> VALIDATE
FLAG crossed_threshold ann-lee given=225.00
WARNING 1 undisclosed ann-lee
EXPLAINED 1 We have written twice to ask for her address.
OK ready errors=0 unexplained=0 closing=605.00
> ATTEST 605.00 Pat Quill
RECEIPT Q2 version=1 id=… at=… by=Pat Quill
OK filed disagreeing=0
```

### Amending
An amendment replaces the original in every total, and `SHOW` can still read the original. This one removes one of Ann Lee's gifts from the first quarter:

```
> AMEND Q1
OK opening=500.00 raised=150.00 refunded=0.00 spent=120.00 closing=530.00
> SCHEDULE contributions
> 2026-01-15,ann-lee,75.00
> END
OK opening=500.00 raised=75.00 refunded=0.00 spent=120.00 closing=455.00
> VALIDATE
OK ready errors=0 unexplained=0 closing=455.00
> ATTEST 455.00 Pat Quill
RECEIPT Q1 version=2 id=… at=… by=Pat Quill
DISAGREES Q2 version=1
WAS Q2 crossed_threshold ann-lee given=225.00
WAS Q2 undisclosed ann-lee
NOW Q2 wrong_opening stated=530.00 carried=455.00
OK filed disagreeing=1
```

A filed report *disagrees* if validating it now wouldn't find just what was found when it was attested. `WAS` lines are the findings that have gone, and `NOW` lines the new ones. Amend it to bring it back into step, or restate it.

### Restating
With `RESTATE on`, an amendment restates every later report that would disagree once it's filed, even one that disagreed already. A restatement is that report's next version. It has the latest version's rows, the opening balance that's now carried into its period, and the findings that are now due.

After the draft's own findings, `VALIDATE` gives each restatement in period order: its `DISAGREES`, `WAS` and `NOW` lines, a `RESTATED` line with its new figures, and its errors and warnings. Its flags are filed, but not listed. The last line counts errors and unexplained warnings across all the reports. If a restatement's balance is out of range, the answer is `ERR closing_out_of_range`.

Warning numbers run on through the reply, and `EXPLAIN` takes any of them. The same warning in two periods is two warnings. A restatement's warning has the explanation that you gave it in this draft, or else the one filed with that warning in its period's latest version.

`ATTEST` takes the draft's own closing balance, and files everything or nothing, with one signer and one time, and a receipt for each report. An error or an unexplained warning in a restatement refuses it, and so does the quota. Restating can't change a row, so to get past an error such as `excess_refund`, turn it off and amend that report yourself. Once filed, a restatement is an ordinary amendment.

This brings the second quarter back into step:

```
> AMEND Q1
OK opening=500.00 raised=75.00 refunded=0.00 spent=120.00 closing=455.00
> RESTATE on
OK restate=on
> VALIDATE
DISAGREES Q2 version=1
WAS Q2 crossed_threshold ann-lee given=225.00
WAS Q2 undisclosed ann-lee
NOW Q2 wrong_opening stated=530.00 carried=455.00
RESTATED Q2 version=2 opening=455.00 closing=530.00
OK ready errors=0 unexplained=0 closing=455.00 restated=1
> ATTEST 455.00 Pat Quill
RECEIPT Q1 version=3 id=… at=… by=Pat Quill
RECEIPT Q2 version=2 id=… at=… by=Pat Quill
OK filed disagreeing=0 restated=1
```

### Correcting a donor's id
`RENAME ann-le ann-lee` changes that id in every row of the open draft's contributions, refunds and disclosures, in an original or an amendment. Only whole ids match, ignoring case, and payees, names and other texts stay as they are. The new id may be in use already, which joins two spellings of one person. No row is merged, dropped or moved. Other periods' rows keep their ids, even if they're restated.

So the reply has a line for each other period, earlier or later, whose latest version still has the old id. They come in period order, and count the same three schedules. Amend each and rename there too, or the donor counts as two people.

    REMAINS Q1 rows=1
    REMAINS Q2 rows=3
    OK renamed rows=1

What you wrote for the draft's own warnings about that donor follows them to the new id. If you've explained the same warning for the new id too, the new id's explanation is kept if it has a gift in the draft, and otherwise the old id's. What you wrote for a restatement stays with the id in that period's rows. As ever, a validation that no longer finds a warning, with that amount, drops its explanation.

A rename is refused with the first of these that applies, which leaves the draft and its validation as they were:
1. `ERR bad_arguments`, unless just two words follow the command.
2. `ERR bad_donor`, if either isn't a well-formed id.
3. `ERR bad_arguments`, if they're the same id.
4. `ERR no_draft`, if no report is open.
5. `ERR unknown_donor`, if no row of the draft has the old id.
6. `ERR busy`, if a longer id would take a second session over 12 MB.

### Limits
| What | Limit |
|-|-|
| A line | 2,048 bytes |
| A schedule | 20,000 rows |
| A donor's id | 64 letters, digits and hyphens, in ASCII |
| A signer, name, address, occupation, payee or purpose | 200 bytes |
| An explanation | 500 bytes |
| An amount | 0.01 to 1,000,000,000.00 |
| An opening or closing balance | Within 10,000,000,000,000,000.00 of zero |

A committee can have eight sessions open, and another login gets `BYE`. A connection ends after 30 minutes of silence, after 5 in the middle of a request or with a reply stuck unread, or after 1 without a login. So eight dead connections can keep you out for up to 30 minutes.

### The quota
Nothing is ever removed, so each committee has a quota for its amendments, which is 2,000,000 unless the operator changes it. Originals don't count, and are never refused for it.

Each amendment is charged the largest of these:
- the number of its rows and findings;
- one for every 100 bytes of its ids, other texts and explanations;
- 100.

You can amend for as long as you've used less than the quota, so the last amendment may take you past it. Each restatement is charged as an amendment, and if filing them one at a time would be refused for any, nothing is filed. `QUOTA` shows what you've used, and `VALIDATE` says `over_quota` before `ATTEST` would refuse you. Only the operator can give you more.

### If you get `ERR busy`
All committees share the server's memory, so **only one of your committee's sessions at a time may hold more than 12 MB.** That counts its draft, its restatements, and the schedule that it's receiving or the reply that it's sending, at 100 bytes for each row or finding, plus its text. A report of 2,000 rows is well under 12 MB, though a long history can take a list of donors or disagreements over.

A request that would take a second session over gets `ERR busy`, which leaves its draft and validation unchanged. Send it again once the first session has read its reply, attested, discarded, closed or timed out.

Requests that are sent ahead of their replies are shared in the same way. The server reads up to 64 MB ahead on one of a committee's connections at a time, and 4 MB on the others. Then the client has to read before it can send more.

## For operators
### Starting the server
| Setting | What it's for |
|-|-|
| `--listen host:port` | Treasurers connect here. There's no encryption, so use a tunnel to serve other machines. |
| `--rulebook file` | This JSON file has the election's rules. |
| `--data folder` | Filings are saved here, or in `data/` by default. Another election needs another folder. |
| `--quota n` | This is each committee's [quota](#the-quota) for this run, from 0 to 1,000,000,000. Lowering it removes nothing, and raising it needs more memory. |
| `TOKENS` | This variable has a `name:token` pair for each committee, with commas between. |
| `DATA_THERE=1` | This variable makes the server refuse to start without its data. |
| `STET_MEMORY` | This variable limits the server's memory, as in `STET_MEMORY=4G`. |

Make real tokens from 16 random bytes. Filings are kept under the committee's name, so its token can be replaced. **To shut a committee out, replace its token,** and keep its name. If a committee has filings and its exact name isn't in `TOKENS`, the server names each such committee on standard error, saves nothing, and exits with 2.

demo/rulebook.json shows a rulebook, which has one election's name, its disclosure threshold, its contribution limit and up to 120 periods. Periods after the last one that any committee has filed may be changed, renamed, removed or added, with a restart. Once anything is filed, the rest of the rulebook is fixed, and with a change to it the server exits with 2 and saves nothing.

### Exit codes
| Code | Meaning |
|-|-|
| 0 | The server stopped cleanly, on SIGTERM or SIGINT. |
| 2 | A setting, the rulebook or `TOKENS` was refused, or `DATA_THERE=1` is set and the data is missing. |
| 3 | Another server is using the data folder, and carries on. |
| 4 | The data folder is damaged. |
| 1 | Something else failed, such as listening on a port that's in use. |

Stet's runtime can also end the server with 101 for a bug outside any request, 102 if it has run out of memory, or 143 if a shutdown interrupted a write.

### The data folder
**A missing or empty data folder starts an empty desk,** with only a warning in the log, and committees could then file their originals again. So set `DATA_THERE=1` for every start after the first. The server then exits with 2 instead, and makes no folder.

The filings are saved in a log in that folder, and a receipt is given only once its filing is on disk. If the log later loses its end, say to a bad disk or a partial copy, what happens depends on how the server last stopped:
- **After a crash, the server starts without those filings,** even with `DATA_THERE=1`. It only logs that it has moved some bytes to `state.torn`, and if the log was cut just between two records, it logs nothing. So after a crash, have treasurers compare `RECEIPTS` with the receipts that they hold.
- After a clean stop, the server notices and exits with 4. Restore a backup.

### Backing up and restoring
The server makes no backups, and says so in its log at each start. To make one, stop the server with SIGTERM, wait for it to exit with 0, copy the whole folder, and start it again:

```bash
cp -a data backup
```

Keep the rulebook and the committees' names with the copy, since the server checks both against the filings. To restore it, stop the server, put the copy in place, and start with `DATA_THERE=1`. Whatever was filed after the backup is lost.

```bash
mv data data.damaged
cp -a backup data
```

### Memory
Provide the sum of these, and set `STET_MEMORY` to it:
- Allow **1 GB for each committee,** for its sessions.
- Allow **twice what's on file,** since every version of every report is kept in memory, and the server begins to run short at about half of its limit. The largest report takes about 70 MB. The default quota adds up to 350 MB of amendments for each committee, and a higher one adds more in proportion.
- Allow **twice what it takes to check or restate the longest history,** with the explanations that are written for it. The quota doesn't bound a validation, so use these measurements as a guide.

| The job | What it took |
|-|-|
| Filing five of the largest reports together, as the default quota allows | 2 GB in all |
| Validating restatements of 29 of the largest reports | 2.3 GB beyond what was on file |
| Validating restatements of 119 months of 20,000 donors, with three new findings each | 2.7 GB beyond what was on file |
| Amending the first of 120 periods with 20,000 donors each | 5.5 GB |
| Filing 48 of the largest reports together, with a raised quota | 10 GB in all, and 29 s in which no other filing could be saved |

A server that's short of memory refuses filings and resets connections, whoever used it.

## What's proved, and what's tested
The compiler proves the rules about findings, totals, amendments and what gets filed, for every input. Reading requests, writing replies, surviving crashes and sharing the memory are only tested. `stet prove --thorough` checks the proofs, and `stet test --thorough --scripts` runs the tests. The numbers below are those of the rules in NOTES.md.

### What's proved
- **Attesting (1).** A draft's validation is always of the draft as it stands, and any change to its schedules, opening balance or explanations, or to whether it restates, undoes it. A validated draft's closing balance is in a balance's range. A draft is filed only if it has a validation, the committee has filed nothing since, and the closing balance matches. If it and its restatements also have no error or unexplained warning, and are the next versions of their periods, it's accepted, unless an earlier period is missing, it's an amendment over the quota, or the store can't save it.
- **Findings (2, 3).** A validation has each finding in the table above that applies, with the right amounts, and no other. So everyone who gives in the report and whose gifts so far are over the threshold is flagged, and nobody else is. A report gets an error exactly when its opening balance is wrong, a row is outside the period, or someone it refunds has had back more than they gave.
- **Errors and warnings (2).** No report is stored with an error or an unexplained warning.
- **Totals (4).** Gifts, refunds, disclosures and cash are added up from the latest version of each period, once each. That holds for a validation, and for the figures that `TOTALS` is written from.
- **Disagreements (5).** The list that comes with a receipt has each later report that disagrees, once and in order, with just its `WAS` and `NOW` findings, and has no other. With restating on, that list comes with the validation instead. `AUDIT`'s list is the same for all the reports.
- **Filings (6).** What's stored is the validated report, with its findings, its explanations and the receipt that's returned. A receipt is given only after the store has reported the change as saved. No change alters or removes a filing, which is also checked on every save. Nor does any change the name or dates of a period that has a filing. A well-formed rulebook is refused exactly when it would change such a period or, once anything is filed, the election's name, the threshold or the limit.
- **Committees (7).** A session is opened for the committee whose token was accepted, and reads and files only under that name. The history, the filing or the receipts that it gets are that committee's own.
- **Busy (8).** A request that gets `ERR busy` leaves the draft and its validation as they were. When it gets that answer is only tested, so no proof here says that a validation or a rename won't be refused as busy.
- **Explanations (9).** An amendment starts with just the explanations that were filed, each with its own warning. Only three things change a draft's explanations:
  - `EXPLAIN` sets one warning's, and no other's.
  - A validation drops those whose warnings have gone.
  - A rename moves those of the draft's own warnings about that donor to the same warnings about the new id. If the new id has one already, that's kept just if the new id had a gift in the draft.
- **Restating (10).** With restating on, a validation restates each later report that would disagree, once and in order, and no other. Each has the next version number, the cash that's carried in, and just the findings that are due. The validation is refused if the draft's closing balance, or a restatement's opening or closing one, is out of range. Otherwise it's refused only if another session has filed for that period, or as busy. Once they're filed, no later report disagrees, and no later report's rows have changed. That last proof assumes that the validation saw the latest filings, which is what the check under Attesting is for.
- **Filing restatements (11).** Each is stored as it was validated, with its returned receipt, which has the amendment's signer and time. Nothing else is stored, and a refused draft stores nothing. But `ERR unconfirmed` isn't such a refusal: the reports may have been saved.
- **Explanations in restatements (9).** A restatement's warning has the explanation that you gave it in this draft, or else the one filed with that warning in that period, or else none.
- **Renaming (12, 13).** A rename puts the new id wherever a row had the old one, counts those rows, and changes nothing else in the report, not even the rows' order. No row of the draft is left with the old id. With a draft open, it gets `ERR unknown_donor` exactly when no row has that id, and can otherwise be refused only as busy. A refused rename leaves the draft and its validation as they were.
- **Where the old id remains (14).** The list that comes with a rename has each other period whose latest version has the old id, once and in order, with how many of its rows do, and has no other.
- **The quota (15).** A validation asks the quota about the draft as validated, with its restatements. Against the same filings, a draft that's found to be within the quota is never refused for it, and one that isn't is never filed. Turning that answer into the word `ready` or `over_quota` is only tested.
- **Reaching every filing (16).** The server neither saves a rulebook nor serves until it has checked its tokens, and that check passes exactly when every committee with a filing has its name among them. That the check is given what's in the store is only tested.
- **Periods that haven't begun.** No original is opened for a period that starts after the clock's date in UTC, and only such a period gets `ERR not_begun`.

### Where the proofs stop
- The proofs start from a request that has been read and parsed, and end before a reply is turned into text. So a refusal that comes sooner, such as `ERR bad_arguments`, `ERR bad_donor` or `ERR busy` partway through a schedule, is only tested. So is that each command calls the proved code with the right period, version or ids, and hands on what it gets unchanged.
- Which warning the number in `EXPLAIN` stands for is only tested, in any report and after a rename too. So rule 9 rests on tests for an explanation reaching the warning that you meant.
- They take the store's and the token check's word for what those do, and say nothing of a request that panics or runs out of memory.
- Picking the latest versions relies on the stored periods and versions having no gaps. That's proved of an empty store and kept by every change, but a data folder isn't checked for it when it's opened.
- Keeping to one committee is proved for the five calls that a session makes today: `State.history`, `filing`, `receipts`, `quota_used` and `file`. A new one needs its own line in `Session.respond`.

### What's only tested
- Simulations test that a report or an amendment with a receipt survives crashes and disk faults, that it's filed whole or not at all, restatements included, and that racing sessions can't both file. The built server is also killed while it files 24 months together.
- Tests check that no reply, refusal or quota depends on what another committee has filed. That assumes that the server has memory to spare. How long a reply takes can depend on others, and isn't tested.
- For sharing the memory (8), tests check which requests get `ERR busy`, that another committee can file beside eight stalled connections in 2 GB, and that those take under 512 MB. The sizes are measured, on Linux.
- Tests cover reading `--quota`, what an amendment and its restatements are charged, and that their receipts have different ids.
- Tests cover the exit codes 0, 2, 3 and 4, which committees a refused `TOKENS` names, a missing data folder, a log that has lost its end, and restoring a copy.
- Tests check that newly sent text needs a letter or digit, and that filed text with neither still opens.
- Tests cover checking tokens, parsing, which schedule a request replaces, the order and numbering of findings, that none is listed twice, and the text of replies, including which donors `TOTALS` lists and marks. They also play the sessions on this page.
- Scripts run the largest allowed report through the built server, rename its donors, and restate a year of such reports.

The findings, totals, disagreements and restatements are also compared with a slow model, over random runs of filings, amendments and renames. So are the `REMAINS` lines, and what `VALIDATE`, `ATTEST` and `QUOTA` say of the quota.
