operation,effective_from,second_signature,clean_hold_hours,needs_equipment
granulate,2026-01-01T00:00:00Z,yes,72,yes
compress,2026-01-01T00:00:00Z,no,72,yes
compress,2027-01-01T00:00:00Z,yes,48,yes
