# Mall Fountain Controller

A simulated show fountain that takes its cues over TCP. SPEC.md describes it.
