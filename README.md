# Campaign Report Filing Desk
A TCP server where campaign treasurers file their finance reports. It checks each report against a rulebook and the committee's earlier filings, gives a receipt, and shows which later reports an amendment leaves out of step.

## Running it
    stet build
    TOKENS=ames:demo-token-not-a-secret tmp/main --listen 127.0.0.1:7400 --rulebook demo/rulebook.json

`TOKENS` has a `name:token` pair for each committee, with commas between. Make real tokens from 16 random bytes. Filings are kept under the committee's name, so its token can be replaced. They're saved in `data/`, or the folder given by `--data`. There's no encryption, so use a tunnel to serve other machines.

demo/rulebook.json shows a rulebook: one election's periods, its disclosure threshold and its contribution limit.

In another bash shell, play the demo, which files two quarters and then amends the first:

    (cat demo/session.txt >&3; cat <&3) 3<>/dev/tcp/127.0.0.1/7400

The amendment removes one of Ann Lee's three gifts of 75.00, so after its receipt comes:

    DISAGREES Q2 version=1
    WAS Q2 crossed_threshold ann-lee given=225.00
    WAS Q2 undisclosed ann-lee
    NOW Q2 wrong_opening stated=530.00 carried=455.00
    OK filed disagreeing=1

## The protocol
Requests are lines of UTF-8. A reply is any number of lines and then `OK …`, or just `ERR code message`. The server says `BYE reason` when it ends a connection itself.

| Request | What it does |
|-|-|
| `LOGIN token` | Has to come first. |
| `RULES` | Shows the rulebook. |
| `REPORT period opening` | Opens a draft for the next period, with its opening balance. |
| `AMEND period` | Opens a draft that's a copy of that period's latest version. |
| `SCHEDULE kind`, rows, `END` | Replaces one of the draft's schedules. One bad row refuses them all. |
| `OPENING balance` | Changes the draft's opening balance. |
| `VALIDATE` | Lists the findings, and says `ready` or `not_ready`. |
| `EXPLAIN n text` | Answers warning n of the last validation. |
| `ATTEST closing name` | Files the draft, if that's its closing balance. Returns the receipt, and the later reports that disagree. |
| `DRAFT`, `DISCARD` | Shows the draft, or drops it. |
| `SHOW period [version]` | Shows a filing, with its findings and explanations. The default is the latest version, and the original is 1. |
| `RECEIPTS` | Lists the committee's filings. |
| `TOTALS` | Shows each donor's giving across the election, and the cash on hand. |
| `AUDIT` | Lists the reports that still disagree. |
| `QUIT` | Ends the session. |

After `SCHEDULE`, `OPENING` or `EXPLAIN`, validate again before you attest. If `ATTEST` gets `ERR unconfirmed` or no reply, look in `RECEIPTS`.

Each row is a line of CSV, with no header. A donor is an id that you choose, such as `ann-lee`.

| Schedule | Columns |
|-|-|
| `contributions`, `refunds` | date, donor, amount |
| `spending` | date, payee, amount, purpose |
| `disclosures` | donor, name, address, occupation |

An error has to be corrected and a warning explained. A flag is just recorded with the report. A donor's totals run from the start of the election to the end of the report's period.

| Finding | Meaning |
|-|-|
| `ERROR wrong_opening` | The opening balance isn't the first report's, plus all the money in and out since. |
| `ERROR outside_period` | A row's date isn't in the period. |
| `ERROR excess_refund` | A donor has been refunded more than they gave. |
| `WARNING overdrawn` | The period ends with less than no cash. |
| `WARNING over_limit` | A donor's gifts, less refunds, are over the limit. |
| `WARNING undisclosed` | A flagged donor isn't in the disclosures of this report or an earlier one. |
| `FLAG crossed_threshold` | A donor's gifts pass the threshold in this period. |
| `FLAG above_threshold` | A donor who passed it earlier has given again. |

A filed report *disagrees* if validating it now wouldn't find just what was found when it was attested. `WAS` lines are the findings that have gone, and `NOW` lines the new ones. Amend it to bring it back into step.

## What's proved, and what's tested
Proved:
- Any change to a draft's schedules, opening balance or explanations undoes its validation.
- Nothing is filed unless its draft is cleared. That happens exactly when it has a validation for the given count of filings, with no error and no unexplained warning, and the closing balance matches. That the count given is the committee's current one is only tested.
- A validation records all that the review found.
- A review flags everyone who gives in the report and whose gifts so far are over the threshold, and nobody whose gifts aren't.
- A review finds an error if the opening balance isn't the cash carried forward, or if a donor who is refunded in the report has had back more than they gave.
- A donor's total is the sum of their gifts in the reports that count, and each report moves the cash by just its own rows. Picking the latest versions as the ones that count is only tested.

Checked on every save: a filing is never changed or removed.

Only tested:
- The warnings, the totals after amendments and the list of disagreeing reports, against a slow model.
- That a report with a receipt survives crashes and disk faults, and that racing sessions can't both file, in simulation.
- Logging in, keeping committees apart, dates, parsing and the text of replies.
- The largest allowed report, through the built server.
