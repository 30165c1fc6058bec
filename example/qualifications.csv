person,operation,status,at,expires_at
ann,granulate,qualified,2026-03-02T12:00:00Z,2027-03-02T12:00:00Z
bo,granulate,qualified,2026-05-11T12:00:00Z,2027-05-11T12:00:00Z
bo,compress,qualified,2026-05-11T12:00:00Z,2027-05-11T12:00:00Z
cy,compress,qualified,2026-09-14T12:00:00Z,2027-09-14T12:00:00Z
