LOGIN demo-token-not-a-secret
REPORT Q1 500.00
SCHEDULE contributions
2026-01-15,ann-lee,75.00
2026-02-15,ann-lee,75.00
END
SCHEDULE spending
2026-03-01,Dover Print,120.00,yard signs
END
VALIDATE
ATTEST 530.00 Pat Quill
REPORT Q2 530.00
SCHEDULE contributions
2026-04-15,ann-lee,75.00
END
VALIDATE
EXPLAIN 1 We have written twice to ask for her address.
ATTEST 605.00 Pat Quill
VALIDATE
ATTEST 605.00 Pat Quill
AMEND Q1
SCHEDULE contributions
2026-01-15,ann-lee,75.00
END
VALIDATE
ATTEST 455.00 Pat Quill
TOTALS
SHOW Q1 1
AMEND Q1
RESTATE on
VALIDATE
ATTEST 455.00 Pat Quill
QUIT
