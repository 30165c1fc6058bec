operation,effective_from,second_signature,clean_hold_hours
granulate,2026-01-01T00:00:00Z,yes,72
compress,2026-01-01T00:00:00Z,no,72
compress,2027-01-01T00:00:00Z,yes,48
