# Water Tanker Rounds

An HTTP service that dispatches water tankers during an outage. SPEC.md is the brief, and NOTES.md
has the rules.
