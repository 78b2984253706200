order,size,outer,inner
A17,1200x800,gap,uncoated
A17,600x400,gap,uncoated
B22,900x600,away,gap
