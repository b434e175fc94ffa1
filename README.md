# Drill Now or Wait

An HTTP job board for drilling rigs, whose holes depend on laboratory results that are still weeks
away. SPEC.md has the brief, and NOTES.md has the rules and the open questions.
