# Campaign Report Filing Desk
A TCP server that receives campaign finance reports. SPEC.md describes it, and NOTES.md has its rules.
