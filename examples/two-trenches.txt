# Trench 1: topsoil (1) over a floor (11), over a wall's footing (12).
11 before 1
12 before 11
12 before 1     # This follows from the two above, so it's hidden.

# Trench 2: topsoil over a pit's fill (21), over a floor (22).
21 before 1
22 before 21

11 = 22         # The two floors are one.
ask 12 before 21
21 before 12    # This would make a loop, so it's refused.
