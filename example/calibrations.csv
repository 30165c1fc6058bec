equipment,status,at,expires_at
PRESS-1,passed,2026-07-06T10:00:00Z,2027-01-06T10:00:00Z
BALANCE-1,passed,2026-12-01T10:00:00Z,2027-03-01T10:00:00Z
PRESS-1,passed,2027-01-06T15:00:00Z,2027-07-06T15:00:00Z
