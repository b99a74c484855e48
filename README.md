# Campaign Report Filing Desk
A TCP server where campaign treasurers file their finance reports. It checks each report against a rulebook and the committee's earlier filings, gives a receipt, and shows which later reports an amendment leaves out of step. It can restate those along with the amendment, under one signature.

## Running it
    stet build
    TOKENS=ames:demo-token-not-a-secret tmp/main --listen 127.0.0.1:7400 --rulebook demo/rulebook.json

`TOKENS` has a `name:token` pair for each committee, with commas between. Make real tokens from 16 random bytes. Filings are kept under the committee's name, so its token can be replaced. **To shut a committee out, replace its token,** and keep its name. If a committee has filings and its exact name isn't in `TOKENS`, the server names each such committee on standard error, saves nothing, and exits with 2. Filings are saved in `data/`, or the folder given by `--data`. There's no encryption, so use a tunnel to serve other machines.

demo/rulebook.json shows a rulebook: one election's periods, its disclosure threshold and its contribution limit. Periods after the last one that any committee has filed may be changed, renamed, removed or added, with a restart. Once anything is filed, the rest of the rulebook is fixed, and with a change to it the server exits with 2 and saves nothing.

`--quota m` sets how many rows and findings each committee's amendments may hold, for that run. It's 2,000,000 by default, and anything but a whole number from 0 to 1,000,000,000 makes the server exit with 2. Lowering it removes nothing, and originals have no quota. **A higher quota needs more memory,** since all that's filed is kept there.

In another bash shell, play the demo, which files two quarters and then amends the first:

    (cat demo/session.txt >&3; cat <&3) 3<>/dev/tcp/127.0.0.1/7400

The amendment removes one of Ann Lee's three gifts of 75.00, so after its receipt comes:

    DISAGREES Q2 version=1
    WAS Q2 crossed_threshold ann-lee given=225.00
    WAS Q2 undisclosed ann-lee
    NOW Q2 wrong_opening stated=530.00 carried=455.00
    OK filed disagreeing=1

The demo ends by amending Q1 again, with `RESTATE on`. Now `VALIDATE` shows the whole effect before anything is signed:

    DISAGREES Q2 version=1
    WAS Q2 crossed_threshold ann-lee given=225.00
    WAS Q2 undisclosed ann-lee
    NOW Q2 wrong_opening stated=530.00 carried=455.00
    RESTATED Q2 version=2 opening=455.00 closing=530.00
    OK ready errors=0 unexplained=0 closing=455.00 restated=1

And one `ATTEST` files both quarters:

    RECEIPT Q1 version=3 id=… at=… by=Pat Quill
    RECEIPT Q2 version=2 id=… at=… by=Pat Quill
    OK filed disagreeing=0 restated=1

## Memory
All committees share the server's memory, whose limit `STET_MEMORY` sets. So **only one of a committee's sessions at a time may hold more than 12 MB.** That counts its draft, its restatements, and the schedule that it's receiving or the reply that it's sending, at 100 bytes for each row or finding, plus its text. A request that would take a second session over gets `ERR busy`, which leaves its draft and validation unchanged. Send it again once the first has read its reply, attested, discarded or closed. A report of 2,000 rows is well under 12 MB, though a long history can take a list of donors or disagreements over.

Requests that are sent ahead of their replies are shared in the same way. The server reads up to 64 MB ahead on one of a committee's connections at a time, and 4 MB on the others. Then the client has to read before it can send more.

Allow 1 GB for each committee. Memory for what's on file, and for checking a long history, is the operator's to provide as well, at twice what they take, since the server begins to run short at about half of its limit. Originals have no quota, since a committee has to file them. The largest report takes about 70 MB on file, and amending the first of 120 periods with 20,000 donors each has taken 5.5 GB. A server that's short of memory refuses filings and resets connections, whoever used it.

The memory for restating a long history is the operator's to provide in the same way, with the explanations that are written for it. Five of the largest reports, which is all that the default quota allows, were filed together in 2 GB. But a validation isn't bounded by the quota. One took 2.3 GB, beyond what was on file, to restate 29 of the largest reports, and another 2.7 GB for 119 months of 20,000 donors with three new findings each.

A higher quota is the operator's to provide for too. The default one holds about 100 MB of short gifts for each committee, or 350 MB of the largest reports, and that grows in proportion. It also lets more be restated at once: filing 48 of the largest reports together took 10 GB in all, and 29 s in which no other filing could be saved.

A committee can have eight sessions open. Eight dead connections keep it out until one times out, which takes up to 30 minutes.

## The protocol
Requests are lines of UTF-8. A reply is any number of lines and then `OK …`, or just `ERR code message`. The server says `BYE reason` when it ends a connection itself.

| Request | What it does |
|-|-|
| `LOGIN token` | Has to come first. |
| `RULES` | Shows the rulebook. |
| `REPORT period opening` | Opens a draft for the next period, with its opening balance. If nothing else refuses it, and the period starts after today's date in UTC, it gets `ERR not_begun`. |
| `AMEND period` | Opens a draft that's a copy of that period's latest version. |
| `SCHEDULE kind`, rows, `END` | Replaces one of the draft's schedules. One bad row refuses them all. |
| `OPENING balance` | Changes the draft's opening balance. |
| `RENAME old new` | Changes a donor's id in the draft's rows, lists the other reports that still have it, and answers `OK renamed rows=n` with how many changed. |
| `RESTATE on`, `RESTATE off` | Says whether the open amendment restates the later reports. It starts off. |
| `VALIDATE` | Lists the findings, and says `ready` or `not_ready`, or `over_quota` in place of either if the quota would refuse the draft with its restatements. If the closing balance is outside a balance's range, it gets `ERR closing_out_of_range`, and the draft stays open and unvalidated. |
| `EXPLAIN n text` | Answers warning n of the last validation. |
| `ATTEST closing name` | Files the draft, if that's its closing balance. Returns the receipt, and the later reports that disagree. |
| `DRAFT`, `DISCARD` | Shows the draft, or drops it. |
| `SHOW period [version]` | Shows a filing, with its findings and explanations. The default is the latest version, and the original is 1. |
| `RECEIPTS` | Lists the committee's filings. |
| `TOTALS` | Shows each donor's giving across the election, and the cash on hand. |
| `AUDIT` | Lists the reports that still disagree. |
| `QUOTA` | Answers `OK used=n quota=m`, with how much of the quota the committee's filed amendments use. |
| `QUIT` | Ends the session. |

After `SCHEDULE`, `OPENING`, `RENAME`, `RESTATE` or `EXPLAIN`, validate again before you attest. If `ATTEST` gets `ERR unconfirmed` or no reply, look in `RECEIPTS`.

Each row is a line of CSV, with no header. A donor is an id that you choose, such as `ann-lee`.

| Schedule | Columns |
|-|-|
| `contributions`, `refunds` | date, donor, amount |
| `spending` | date, payee, amount, purpose |
| `disclosures` | donor, name, address, occupation |

A signer, name, address, occupation, payee, purpose or explanation has to contain a letter or a decimal digit, of any script (Unicode's L or Nd). Only newly sent text is checked. What's already filed shows as it was filed, and carries into an amendment.

An error has to be corrected and a warning explained. A flag is just recorded with the report. A donor's totals run from the start of the election to the end of the report's period.

| Finding | Meaning |
|-|-|
| `ERROR wrong_opening` | The opening balance isn't the first report's, plus all the money in and out since. |
| `ERROR outside_period` | A row's date isn't in the period. |
| `ERROR excess_refund` | A donor has been refunded more than they gave. |
| `WARNING overdrawn` | The period ends with less than no cash. |
| `WARNING over_limit` | A donor's gifts, less refunds, are over the limit. |
| `WARNING undisclosed` | A flagged donor isn't in the disclosures of this report or an earlier one. |
| `FLAG crossed_threshold` | A donor's gifts pass the threshold in this period. |
| `FLAG above_threshold` | A donor who passed it earlier has given again. |

A filed report *disagrees* if validating it now wouldn't find just what was found when it was attested. `WAS` lines are the findings that have gone, and `NOW` lines the new ones. Amend it to bring it back into step, or restate it.

## Correcting a donor's id
`RENAME ann-le ann-lee` changes that id in every row of the open draft's contributions, refunds and disclosures, in an original or an amendment. Only whole ids match, ignoring case, and payees, names and other texts stay as they are. The new id may be in use already, which joins two spellings of one person. No row is merged, dropped or moved. Other periods' rows keep their ids, even if they're restated.

So the reply has a line for each other period, earlier or later, whose latest version still has the old id. They come in period order, and count the same three schedules. Amend each and rename there too, or the donor counts as two people.

    REMAINS Q1 rows=1
    REMAINS Q2 rows=3
    OK renamed rows=1

What you wrote for the draft's own warnings about that donor follows them to the new id. If you've explained the same warning for the new id too, the new id's explanation is kept if it has a gift in the draft, and otherwise the old id's. What you wrote for a restatement stays with the id in that period's rows. As ever, a validation that no longer finds a warning, with that amount, drops its explanation.

A rename is refused with the first of these that applies, which leaves the draft and its validation as they were:
1. `ERR bad_arguments`, unless just two words follow the command.
2. `ERR bad_donor`, if either isn't a well-formed id.
3. `ERR bad_arguments`, if they're the same id.
4. `ERR no_draft`, if no report is open.
5. `ERR unknown_donor`, if no row of the draft has the old id.
6. `ERR busy`, if a longer id would take a second session over 12 MB.

## Restating
With `RESTATE on`, an amendment restates every later report that would disagree once it's filed, even one that disagreed already. A restatement is that report's next version. It has the latest version's rows, the opening balance that's now carried into its period, and the findings that are now due.

After the draft's own findings, `VALIDATE` gives each restatement in period order: its `DISAGREES`, `WAS` and `NOW` lines, a `RESTATED` line with its new figures, and its errors and warnings. Its flags are filed, but not listed. The last line counts errors and unexplained warnings across all the reports. If a restatement's balance is out of range, the answer is `ERR closing_out_of_range`.

Warning numbers run on through the reply, and `EXPLAIN` takes any of them. The same warning in two periods is two warnings. A restatement's warning has the explanation that you gave it in this draft, or else the one filed with that warning in its period's latest version.

`ATTEST` takes the draft's own closing balance, and files everything or nothing, with one signer and one time, and a receipt for each report. An error or an unexplained warning in a restatement refuses it, and so does the quota. Restating can't change a row, so to get past an error such as `excess_refund`, turn it off and amend that report yourself. Once filed, a restatement is an ordinary amendment.

## What's proved, and what's tested
The numbers are those of the rules in NOTES.md.

Proved:
- **Attesting (1).** A draft's validation is always of the draft as it stands, and any change to its schedules, opening balance or explanations, or to whether it restates, undoes it. A validated draft's closing balance is in a balance's range. A draft is filed only if it has a validation, the committee has filed nothing since, and the closing balance matches. If it and its restatements also have no error or unexplained warning, and are the next versions of their periods, it's accepted, unless an earlier period is missing, it's an amendment over the quota, or the store can't save it.
- **Findings (2, 3).** A validation has each finding in the table above that applies, with the right amounts, and no other. So everyone who gives in the report and whose gifts so far are over the threshold is flagged, and nobody else is. A report gets an error exactly when its opening balance is wrong, a row is outside the period, or someone it refunds has had back more than they gave.
- **Errors and warnings (2).** No report is stored with an error or an unexplained warning.
- **Totals (4).** Gifts, refunds, disclosures and cash are added up from the latest version of each period, once each. That holds for a validation, and for the figures that `TOTALS` is written from.
- **Disagreements (5).** The list that comes with a receipt has each later report that disagrees, once and in order, with just its `WAS` and `NOW` findings, and has no other. With restating on, that list comes with the validation instead. `AUDIT`'s list is the same for all the reports.
- **Filings (6).** What's stored is the validated report, with its findings, its explanations and the receipt that's returned. A receipt is given only after the store has reported the change as saved. No change alters or removes a filing, which is also checked on every save. Nor does any change the name or dates of a period that has a filing. A well-formed rulebook is refused exactly when it would change such a period or, once anything is filed, the election's name, the threshold or the limit.
- **Committees (7).** A session is opened for the committee whose token was accepted, and reads and files only under that name. The history, the filing or the receipts that it gets are that committee's own.
- **Busy (8).** A request that gets `ERR busy` leaves the draft and its validation as they were. When it gets that answer is only tested, so no proof here says that a validation or a rename won't be refused as busy.
- **Explanations (9).** An amendment starts with just the explanations that were filed, each with its own warning. Only three things change a draft's explanations:
  - `EXPLAIN` sets one warning's, and no other's.
  - A validation drops those whose warnings have gone.
  - A rename moves those of the draft's own warnings about that donor to the same warnings about the new id. If the new id has one already, that's kept just if the new id had a gift in the draft.
- **Restating (10).** With restating on, a validation restates each later report that would disagree, once and in order, and no other. Each has the next version number, the cash that's carried in, and just the findings that are due. The validation is refused if the draft's closing balance, or a restatement's opening or closing one, is out of range. Otherwise it's refused only if another session has filed for that period, or as busy. Once they're filed, no later report disagrees, and no later report's rows have changed. That last proof assumes that the validation saw the latest filings, which is what the check under Attesting is for.
- **Filing restatements (11).** Each is stored as it was validated, with its returned receipt, which has the amendment's signer and time. Nothing else is stored, and a refused draft stores nothing. But `ERR unconfirmed` isn't such a refusal: the reports may have been saved.
- **Explanations in restatements (12).** A restatement's warning has the explanation that you gave it in this draft, or else the one filed with that warning in that period, or else none.
- **Renaming (13, 14).** A rename puts the new id wherever a row had the old one, counts those rows, and changes nothing else in the report, not even the rows' order. No row of the draft is left with the old id. With a draft open, it gets `ERR unknown_donor` exactly when no row has that id, and can otherwise be refused only as busy. A refused rename leaves the draft and its validation as they were.
- **Where the old id remains (15).** The list that comes with a rename has each other period whose latest version has the old id, once and in order, with how many of its rows do, and has no other.
- **The quota (16).** A validation asks the quota about the draft as validated, with its restatements. Against the same filings, a draft that's found to be within the quota is never refused for it, and one that isn't is never filed. Turning that answer into the word `ready` or `over_quota` is only tested.
- **Reaching every filing (17).** The server neither saves a rulebook nor serves until it has checked its tokens, and that check passes exactly when every committee with a filing has its name among them. That the check is given what's in the store is only tested.
- **Periods that haven't begun.** No original is opened for a period that starts after the clock's date in UTC, and only such a period gets `ERR not_begun`.

Where the proofs stop:
- They start from a request that has been read and parsed, and end before a reply is turned into text. So a refusal that comes sooner, such as `ERR bad_arguments`, `ERR bad_donor` or `ERR busy` partway through a schedule, is only tested. So is that each command calls the proved code with the right period, version or ids, and hands on what it gets unchanged.
- Which warning the number in `EXPLAIN` stands for is only tested, in any report and after a rename too. So rules 9 and 12 rest on tests for an explanation reaching the warning that you meant.
- They take the store's and the token check's word for what those do, and say nothing of a request that panics or runs out of memory.
- Picking the latest versions relies on the stored periods and versions having no gaps. That's proved of an empty store and kept by every change, but a data folder isn't checked for it when it's opened.
- Keeping to one committee is proved for the five calls that a session makes today: `State.history`, `filing`, `receipts`, `quota_used` and `file`. A new one needs its own line in `Session.respond`.

Only tested:
- That a report or an amendment with a receipt survives crashes and disk faults, that it's filed whole or not at all, restatements included, and that racing sessions can't both file, in simulation. The built server is also killed while it files 24 months together.
- That no reply, refusal or quota depends on what another committee has filed. That assumes that the server has memory to spare. How long a reply takes can depend on others, and isn't tested.
- Sharing the memory (8): which requests get `ERR busy`, that another committee can file beside eight stalled connections in 2 GB, and that those take under 512 MB. The sizes are measured, on Linux.
- Reading `--quota`, how much of the quota an amendment and its restatements use, that their receipts have different ids, that a refused rulebook or `TOKENS` ends the server with 2, and which committees it then names.
- That newly sent text needs a letter or digit, and that filed text with neither still opens.
- Checking tokens, parsing, which schedule a request replaces, the order and numbering of findings, that none is listed twice, and the text of replies, including which donors `TOTALS` lists and marks.
- The largest allowed report, renaming its donors, and restating a year of them, through the built server.

The findings, totals, disagreements and restatements are also compared with a slow model, over random runs of filings, amendments and renames. So are the `REMAINS` lines, and what `VALIDATE`, `ATTEST` and `QUOTA` say of the quota.
