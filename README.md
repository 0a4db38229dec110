# Tax Rules That Ask

A TCP server that evaluates draft tax rules with exceptions. SPEC.md has the brief.
