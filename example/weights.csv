class,weight,heavy
car,1,no
truck,2.3,yes
bicycle,0.2,no
