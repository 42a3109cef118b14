# Yacht Stores Under Seal

An HTTP service on Postgres for an island's clearance office. It follows duty-free stores aboard
visiting yachts. SPEC.md has the brief, and NOTES.md has the rules.
