# A triangular pond around a dry island.
corner 1 0 0
corner 2 12 0
corner 3 0 12
corner 4 2 2
corner 5 5 2
corner 6 2 5
cell 1 2 5 0.30
cell 1 5 4 0.25
cell 2 3 6 0.40
cell 2 6 5 0.35
cell 3 1 4 0.20
cell 3 4 6 0.15
cell 4 5 6 0
end
