# Insulated pane pairing line

A TCP server that pairs freshly washed panes for insulated windows. SPEC.md describes it.
