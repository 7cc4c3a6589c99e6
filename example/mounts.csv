name,stiffness_n_per_mm,damping_percent,rating_kg,travel_mm,price_rand
Bobbin 20,35,5,12,4,38.00
Bobbin 40,120,5,45,6,64.50
Cup 8,4,12,8,16,145.00
Cup 20,11,12,20,18,190.00
Cup 45,26,12,45,18,260.00
Cone 6,1.6,18,6,36,420.00
Cone 18,4.5,18,18,40,510.00
Cone 40,10,18,40,42,690.00
