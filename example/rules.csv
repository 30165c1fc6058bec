operation,effective_from,second_signature
granulate,2026-01-01T00:00:00Z,yes
compress,2026-01-01T00:00:00Z,no
compress,2027-01-01T00:00:00Z,yes
