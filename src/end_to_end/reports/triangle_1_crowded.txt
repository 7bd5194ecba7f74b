triangle, degree 1: 6 points in 1 group
Given rule: 6 points, passed unchanged, ended with 6.
Largest error 1.7e-16. Smallest barycentric coordinate 1.5e-01.

Groups (each has every order of its barycentric coordinates)
group  kind  points                  weight                      b0                      b1                      b2
    1  s111       6  1.6666666666666666e-01  6.9999999999999996e-01  1.4999999999999999e-01  1.5000000000000005e-01

Points (the weights add up to 1)
                     x                       y                  weight
1.4999999999999999e-01  1.5000000000000005e-01  1.6666666666666666e-01
1.5000000000000005e-01  1.4999999999999999e-01  1.6666666666666666e-01
6.9999999999999996e-01  1.5000000000000005e-01  1.6666666666666666e-01
1.5000000000000005e-01  6.9999999999999996e-01  1.6666666666666666e-01
6.9999999999999996e-01  1.4999999999999999e-01  1.6666666666666666e-01
1.4999999999999999e-01  6.9999999999999996e-01  1.6666666666666666e-01

Errors (each has to be at most 1.0e-12)
degree  monomial  orthonormal
     0   1.1e-16      1.1e-16
     1   1.7e-16      1.6e-16

Removals (starting from 6 points in 1 group)
step  kind  points  weight  usefulness  refused  left  error
