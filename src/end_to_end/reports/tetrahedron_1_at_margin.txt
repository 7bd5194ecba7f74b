tetrahedron, degree 1: 4 points in 1 group
Given rule: 4 points, passed unchanged, ended with 4.
Largest error 2.2e-16. Smallest barycentric coordinate 1.2e-01.

Groups (each has every order of its barycentric coordinates)
group  kind  points                  weight                      b0                      b1                      b2                      b3
    1   s31       4  2.5000000000000000e-01  1.2500000000000000e-01  1.2500000000000000e-01  1.2500000000000000e-01  6.2500000000000000e-01

Points (the weights add up to 1)
                     x                       y                       z                  weight
1.2500000000000000e-01  1.2500000000000000e-01  6.2500000000000000e-01  2.5000000000000000e-01
1.2500000000000000e-01  6.2500000000000000e-01  1.2500000000000000e-01  2.5000000000000000e-01
6.2500000000000000e-01  1.2500000000000000e-01  1.2500000000000000e-01  2.5000000000000000e-01
1.2500000000000000e-01  1.2500000000000000e-01  1.2500000000000000e-01  2.5000000000000000e-01

Errors (each has to be at most 1.0e-12)
degree  monomial  orthonormal
     0   0.0e+00      2.2e-16
     1   0.0e+00      2.2e-16

Removals (starting from 4 points in 1 group)
step  kind  points  weight  usefulness  refused  left  error
