order,size,outer,inner,quantity
A17,1200x800,gap,uncoated,40
A17,600x400,gap,uncoated,12
B22,900x600,away,gap,
R5,1200x800,gap,uncoated,5
