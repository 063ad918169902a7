# Witness Examination Planner

An HTTP service that prompts a barrister's next topic from the answers just given. It's being
built: SPEC.md says what it's for, and NOTES.md lists its rules.
