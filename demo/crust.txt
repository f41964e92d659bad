# 60 km by 60 km of crust, 30 km deep, in cells of 500 m.
grid 120 120 60 500

#     top    speed
layer 0      3500
layer 2000   5600
layer 12000  6400
layer 25000  7900

# A basin of slow sediment.
box 15000 20000 0  35000 40000 3000  2200
