# Motion floor state server
Tracks the motions and amendments before a council's meetings. SPEC.md has the protocol.
