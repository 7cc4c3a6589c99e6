name,stiffness_n_per_mm,damping_percent,rating_kg,travel_mm,price_rand
Block,40,5,30,4,20
Cup,4,12,8,16,145.50
Big cup,8,12,20,20,200
