equipment,at
MIXER-1,2027-01-01T16:00:00Z
PRESS-1,2027-01-02T16:00:00Z
MIXER-1,2027-01-02T16:30:00Z
PRESS-1,2027-01-03T16:00:00Z
PRESS-1,2027-01-05T16:00:00Z
