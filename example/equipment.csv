equipment,needs_calibration
BALANCE-1,yes
MIXER-1,no
PRESS-1,yes
