# Relay Translation Queue

A TCP work queue that routes documents through intermediate languages. SPEC.md describes it.
