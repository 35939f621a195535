# rebalance

Relieves crowded volumes by moving project folders. SPEC.md describes it, and NOTES.md has its rules.
