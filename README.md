# upgrader

Simulates an appliance cluster that upgrades itself through intermediate releases. See SPEC.md.
