# mender

A package that recovers one packet from the damaged copies that several gateways heard. SPEC.md is
its brief, and NOTES.md has its rules.
