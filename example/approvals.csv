lot,status,at
STARCH-3,approved,2026-01-20T15:00:00Z
MAG-2,approved,2026-10-09T15:00:00Z
API-7,quarantined,2026-11-02T09:00:00Z
API-7,approved,2026-11-10T15:00:00Z
GRAN-1,approved,2027-01-02T17:00:00Z
GRAN-2,approved,2027-01-04T17:00:00Z
