person,manager,left
mia,,
ann,mia,2025-12-31
bob,mia,
cy,ann,
dee,mia,
gus,mia,2025-06-30
