MOUNTS, with the worst that they meet at the cards' speeds
Instrument      Mounts                  Price  Shock (g)    Load (kg)   Travel (mm)
Microscope      4 x Cone 6          R 1680.00  0.74 of 0.8  4.0 of 6    24.0 of 36
Analyzer        4 x Cone 18         R 2040.00  1.16 of 1.2  13.7 of 18  29.4 of 40
Vaccine fridge  4 x Cone 40 (kept)     R 0.00  1.54 of 2.5  31.3 of 40  29.4 of 42
Total                               R 3720.00

SPEED CARD: Ngqeleni loop, 5.20 km in 6 min
From km  Stretch        Limit  Drive at  Notes
   0.00  District road     80   80 km/h  Avoid 9-15. Wheels leave the ground.
   4.00  School track      60   60 km/h  Avoid 20-24. Wheels leave the ground.
   4.90  Washouts          60   15 km/h  Avoid 9-10. Wheels leave the ground. At 20, Microscope is shaken too hard.

Simulated in steps of 441 microseconds.
