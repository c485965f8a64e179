# Forgetful greylisting verdicts
A UDP policy server that defers mail from unfamiliar senders until they retry.
