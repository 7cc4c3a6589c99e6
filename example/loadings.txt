MOUNTS, with the worst that they meet at the cards' speeds
Instrument      Mounts           Price  Shock (g)    Load (kg)   Travel (mm)
Microscope      4 x Cone 6   R 1680.00  0.65 of 0.8  3.9 of 6    23.4 of 36
Analyzer        4 x Cone 18  R 2040.00  1.13 of 1.2  14.9 of 18  31.2 of 40
Vaccine fridge  4 x Cone 40  R 2760.00  1.71 of 2.5  35.8 of 40  33.7 of 42
Total                        R 6480.00

LOADINGS, with the worst that the mounts meet in each
Loading     Instrument      Shock (g)    Load (kg)   Travel (mm)
As weighed  Microscope      0.59 of 0.8  3.7 of 6    22.1 of 36
As weighed  Analyzer        1.03 of 1.2  13.8 of 18  29.0 of 40
As weighed  Vaccine fridge  1.35 of 2.5  32.3 of 40  30.5 of 42
Stocked     Microscope      0.55 of 0.8  3.7 of 6    22.1 of 36
Stocked     Analyzer        0.97 of 1.2  13.8 of 18  29.1 of 40
Stocked     Vaccine fridge  1.31 of 2.5  35.8 of 40  33.7 of 42
Empty       Microscope      0.65 of 0.8  3.9 of 6    23.4 of 36
Empty       Analyzer        1.13 of 1.2  14.9 of 18  31.2 of 40
Empty       Vaccine fridge  1.71 of 2.5  27.1 of 40  25.6 of 42

SPEED CARD: Out, 0.60 km in 1 min
Holds for: As weighed, Stocked
From km  Stretch    Limit  Drive at  Notes
   0.00  Washboard     80   80 km/h  Wheels leave the ground.
   0.50  Washouts      30   15 km/h  Wheels leave the ground. At 20, Microscope is shaken too hard (As weighed).

SPEED CARD: Home, 0.60 km in 1 min
Holds for: As weighed, Stocked, Empty
From km  Stretch    Limit  Drive at  Notes
   0.00  Washouts      30   10 km/h  Avoid 9. Wheels leave the ground. At 15, Analyzer is shaken too hard (Empty).
   0.10  Washboard     80   80 km/h  Wheels leave the ground.

Simulated in steps of 441 microseconds.
