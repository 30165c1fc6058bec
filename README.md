# batchcheck

Checks the records of everything that went into a batch of medicine. See SPEC.md.
