# Two puddles with an area of 8. The first is 3 deep, and the second is 0.2 deep.
corner 1 0 0
corner 2 4 0
corner 3 0 4
corner 4 6 0
corner 5 10 0
corner 6 6 4
cell 1 2 3 3
cell 4 5 6 0.2
end
